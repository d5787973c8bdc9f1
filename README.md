# Failed Payment Retry Rules

When a subscription's renewal fails, someone has to decide when to try the card again, when to write
to the customer and when to cut off service. This page lets a billing manager write those rules as
clauses, and draws what they do to customers who get paid on Friday, replace a card or never respond.
It flags anyone whom the rules let down, and shows who would gain or lose by a change.

It runs in the browser, with no server. It's written in Stet, whose pages are experimental, and has
only been tried in Chromium.

## Try a change

Suppose that you retry a failed card after three days, and wonder whether four would be better.

1. Run `stet run --watch` in this folder, and open the address that it prints. The page opens on a
   first draft of the rules, with a timeline for each of six customers. If you've used it before,
   choose **Start over** under **Examples**.
2. Read Maya's timeline. The retries on days 3, 6 and 9 all miss her Friday wages, so she's written off
   on day 25. The draft has three holes in it too, for which Nell, Viktor and Theo are flagged.
3. Press **Mark as in force**, below the clauses. The page now compares your draft with that copy.
4. Open the clause **R1**, and change **Days to wait** from 3 to 4. The timelines follow at once.
5. Read the grades: 1 Better, 1 Worse, 0 Mixed, 4 Changed and 0 Same. Maya is Better, with "Gain: Now
   pays", since the retry on day 4 finds her wages. Theo is Worse, with "Loss: Now suspended without
   warning". His warning follows the last retry, so it now comes only a day before his suspension.
6. Open **Stress test** to try the change on 273 customers. It makes 16 Better, 90 Worse and 14 Mixed,
   so it hurts far more of them than it helps.
7. Press **Go back to the rules in force** to drop the change.

You can also script customers of your own, or edit the six. **Play** and the ruler stop the timelines
on any day, to show what's scheduled and what a payment cancels, and **Day by day** tells a story in
words. **Export** downloads the rules and customers, or copies the rules as text.

## What's proved and what's tested

### Proved

These hold for every policy and every customer, on every day of a story. They're about the stories
that are worked out, and say nothing of one that stops with an error.

- **An invoice is never collected twice.** A transfer is always recorded while the invoice is open.
  Once it's paid, by card or by transfer, no retry, notice or suspension follows. All that was still
  scheduled is recorded as canceled, as it is at a write-off.
- **A card reported as closed is never retried,** even if the customer changes to another card and
  back, or enters it again under a new number. A retry that's due on any other card does collect, if the
  bank would accept it.
- **Changing cards never resets the days overdue.** An open invoice is as many days overdue as have
  gone by, and clauses go by that count. The change adds only what the clauses for a card change ask
  for, and leaves the attempts and the rest of the schedule alone.
- **The step of entering a card again never mends it or spoils it.** The new number starts with just
  what was wrong with the old one, if anything, and no other card changes.
- **Nobody can put off a deadline.** That's a warning, suspension or write-off for a set day, with no
  limit on attempts. It comes on its day, or the weekday that it's held to, for everyone whose plan and
  renewal it fits, whatever they do with their cards. So does any other clause for a set day with no
  limit on reason or attempts. The exceptions are an invoice that's settled first, and a second
  suspension.
- **A clause fits an invoice just when its limits say so,** and then picks the right day. No day ends
  with one of its actions still waiting.
- **The three [flags](#flags) are raised exactly when they should be.** The [totals](#totals) and the
  stress test's verdicts agree with the stories and their flags.
- **Gains, losses and grades are exactly those under [Comparing](#comparing),** so anyone with a loss
  is Worse or Mixed. Swapping the policies swaps gains with losses, and Better with Worse. A policy
  that's compared with itself leaves everyone Same.
- **A suggested write-off never comes without a warning far enough ahead,** for any customer, until you
  change the rules again or ask for longer warnings.
- **A fix only counts as harmless if nobody has a loss,** on the timelines or in the stress test.

### Checked as the page runs

- A fix is played through first. It's proved that one is only offered if it clears that flag for that
  customer without raising another kind, but that one is ever found is only tested.
- Two stories are only compared if they're the same customer's.
- Numbers and names that are typed, or read from a file or from storage, are refused if they're outside
  their limits.

### Only tested

Everything else is only tested.

- A separate, slow model checks whole and partial stories on generated policies. That covers which
  clauses are set off and which leave someone alone, the order of a day's actions, when customers act or
  have money, how their cards are numbered and what their banks answer for each number.
- Answers worked out by hand check what the page shows and copies, from a flag's days to the counts
  of grades, and which days and plans a fix picks. They also check that the page gives the rules the
  right policies, customers and length of warning.
- Saving, files and Undo are tested, partly on generated edits. So is that no edit changes the rules in
  force, which is only proved of the step that puts new clauses in the draft.
- A model that knows who is who checks that saving or removing goes to the customer who was opened.
  It's only proved that the customer who's found is identical.
- Scrolling over a clause is tried by finger and wheel in Chromium, and the stacking of notices is
  measured there from 320 pixels up. The stacking is proved, if it's told the right width for a mark.

## The rules in detail

### Clauses

- A clause can be limited by failure reason, plan, attempts and days overdue. A clause or a script can
  name up to 60 days, and there are three plans, with fixed prices.
- Every clause that fits is followed. On each day the customer acts first, and then come the retry, the
  notices, a suspension and a write-off, each at most once.
- The renewal is attempt 1, on day 0. Attempts are counted for the invoice, across all its cards.
- A warning, suspension or write-off for a set day goes by the reason that the renewal failed, even if
  it's held to a weekday, and the page writes that as "Renewal failed: No funds". Every other clause
  goes by the latest failure.
- In a clause for a set day, a limit on attempts goes by those made by that day. So a further attempt,
  even on a new card, can bring someone under a clause that isn't a deadline, or take them out of it. A
  suspension that's limited by attempts may never come.
- Only a payment or a write-off settles an invoice, and retries go on during a suspension.

### Customers and their cards

- A story is played for 365 days, or until the invoice is settled. The customer's later steps are then
  dropped, even a transfer.
- A first payday is always the first Friday after the renewal, whatever that failed for. So nobody who's
  paid fortnightly starts in their off week.
- "Sorts it out with the bank" mends a block or a lack of funds on the card that's on file. It does
  nothing for an expired or closed one.
- "Enters the same card again" puts the card that's on file under the next card number. That's a card
  change like any other, and a script may have several. It's still one card, so the bank's answer,
  paydays, mending and closing go for all of its numbers.
- "Goes back to the first card" means card 1, and is a card change if any other number is on file.
- A card is reported as closed when an attempt fails for that reason, so one that the customer closes is
  tried once more. After that a retry is blocked, and says which number was reported. A blocked retry
  isn't an attempt, and sets off no further clause.
- The stress test runs 13 scripts on every plan, with the renewal on every weekday, and each of its
  squares opens that story. The scripts are made up, so its totals aren't a forecast.

### Flags

- **Suspended without warning** means that a suspension or a write-off cut off service with no warning
  far enough ahead. That's 3 days unless you change it, and no other notice counts. A warning doesn't
  expire, so one on day 1 covers a cut-off on day 300.
- **Overdue forever** means that the invoice is still open on day 365, even if the customer is suspended
  or it would be settled later.
- **New card never tried** means that the invoice is unpaid, and the customer added a card, or entered
  one again, that didn't go to the bank afterwards under any of its numbers. One that had already been
  reported as closed doesn't count, nor does one that's replaced on the same day. The flag names the
  latest day that counts.

### Suggested fixes

Most flags have a button that adds a clause or two to clear them.

- A suggested warning is for every reason. It covers the same plans as the cut-off, and comes just far
  enough ahead of the flagged customer's.
- A suggested write-off comes with a warning for its plan, as many days ahead as you've asked warnings
  to be. That's left out only if a set-day warning that's switched on, with no weekday and no limit on
  reason or attempts, already reaches the plan at least that far ahead. So some customers get two.
- A fix is chosen for the flagged customer, and may hurt others, as when a write-off comes before they
  would have paid. So its message says how many of your customers and of the stress test's it gave a
  loss, even with a gain beside it, and names the first three of yours. That's against the draft just
  before it, whatever is in force. The message is a warning unless the fix is harmless.

### Totals

Both the timelines and the stress test have these, whether or not you're comparing.

- **Attempts** include one that succeeds, but no transfer.
- **Notices sent** are reminders, requests for a card and warnings.
- **Days of unpaid service** are, for each customer, the day of their payment, suspension or write-off,
  whichever is first, or 365 without one.

### Comparing

- **Mark as in force** keeps a copy of the draft's clauses, even of none, in place of any earlier copy.
  The copy keeps their order and those that are switched off. You can read it, but edits, fixes and
  examples change only the draft. **Go back to the rules in force** makes it the draft again, and
  **Stop comparing** drops it. A fresh page, Start over and older work have no copy.
- Both policies are played on today's customers, and judged by today's length of warning. It's a
  **loss** if a customer pays only under the rules in force, has a kind of flag only under the draft, or
  pays under both but is suspended first only under the draft. A **gain** is the reverse. Nothing else
  is either, not even a later payment or an earlier suspension.
- A customer is **Worse** with only losses, **Better** with only gains, and **Mixed** with both. With
  neither, they're **Same** if the same attempts, blocked retries, notices, card changes, cut-offs and
  payment come on the same days, and otherwise **Changed**. Which clause acted, and what was canceled,
  don't count.
- Every total shows its value in force and the difference, and each view counts its grades.
- A timeline gives its grade, gains and losses. Unless it's Same, the timeline in force is drawn under
  the draft's. Day by day tells either story, but fixes and lit marks belong to the draft alone.
- The stress test's squares can show grades, and a script's name then opens a customer with a loss, if
  it has one. A square opens both stories, even if they're Same.
- Clauses that read the same are the same, so an edited clause is listed as one added and one removed.
  Order, repeats and clauses that are switched off don't count.
- **Copy the comparison as text,** under Export, gives those clauses, both views' totals and counts, and
  every Worse or Mixed customer with their losses. It gives your own customers by name alone.

### The screen

- An open clause lights up its own marks. A finger on its sliders only changes it once that finger goes
  sideways or lifts, so a swipe that scrolls the page changes nothing.
- A timeline's flags and grade are for the whole story, wherever Play has got to.
- A timeline draws up to 13 weeks. One that's chased without end stops sooner, once its clauses only
  repeat themselves. Day by day lists 60 lines until you ask for the rest.
- Notices and cut-offs that would cover each other are stacked, each above its own day.
- A printout needs background graphics, and in high contrast "Suspended without warning" looks like
  "Written off".

### Saving and undoing

- Your work, which includes the rules in force, is kept in the browser's storage, and is what's
  downloaded and opened. A browser that's killed can lose its last minute, and Escape or a reload drops
  a customer who isn't saved yet.
- Undo takes back any change to your work. Marking, going back and stopping are one step each, and
  anything that ends where it began leaves no step. Examples, Start over and Open replace your work
  without asking, and Undo is forgotten at a reload or when another tab saves.
- A file is refused if it has a name that the page doesn't know in that place, at any depth, and the
  message gives the name. Names that are left out take their defaults. In work that's saved in the
  browser, unknown names are skipped.
- Saved text that can't be read is set aside as `workspace.unread`, and the page starts from the
  examples and says so. It has no way to get that text back.

### Several tabs

- Tabs share their work. One that has missed another's save catches up, and asks you to make your
  change again.
- If another tab changes or removes the customer who's in your dialog, the page shows a notice and offers
  no Remove, and saving adds a new customer. Customers have no ids, so it does the same if that happens
  to anyone identical to yours, or if that tab's Undo or Open leaves it unsure which is yours.
- A change that leaves no trace can't be noticed. A tab that's asleep while the last customer is removed
  and an identical one added takes the two for one. And if another tab's Undo brings back a twin of the
  last customer, it looks like an addition, so the two may trade places.

## The code

    stet test                   # runs the tests
    stet prove                  # proves the claims
    stet prove --list-claims    # prints them
    stet release                # writes the site to site/dist

In `site/src`, `rules/` has the simulation and its claims, with no page in them, and `words/` turns
their results into sentences and positions. `desk.stet` holds the work, `bench.stet` plays both
policies on it, and `playback.stet` and `spotlight.stet` hold the day and the clause that are shown.
`views/` draws all that.

Tests are beside what they test. They share `rules/rule_helpers.tests` and `views/page_helpers.tests`,
and the slow model is `rules/model.tests`. It and the spec functions repeat the code on purpose, so
don't merge them with it.

The page uses Stet's look, icons, data table, dialogs, menus, tabs, toasts, tooltips, shortcuts, range
slider, file button and undo. It leaves out these parts:

- extra/sortable, since the order of clauses has no effect, and dragging them would suggest that it did.
- extra/panes, since the rules need only one width, and the two columns have to stack on a phone.
- extra/zoomable, since the timelines fit the window and share one ruler, which panning would lose.
- extra/diff_view, since it compares text in order and word by word, and clauses are compared whole.
- MultiSelect, since three plans and four reasons are quicker to see and tick as checkboxes.
