# Failed Payment Retry Rules

When a subscription's renewal fails, someone has to decide when to try the card again, when to write
to the customer and when to cut off service. This page lets a billing manager write those rules as
clauses, and shows what they do to customers who get paid on Friday, replace a card or never respond.
It runs in the browser, with no server, and keeps your work in the browser's storage.

It's written in Stet, whose pages are experimental. It has only been tried in Chromium.

    stet run --watch    # serves it on this computer, and prints the address
    stet prove          # proves the claims
    stet test           # runs the tests
    stet release        # writes the site to site/dist

## Using it

It opens on a first draft that looks sensible and has three holes in it.

- **Open a clause** to change its timing, or limit it by failure reason, plan, attempts and days
  overdue. The timelines follow at once, and the clause's own marks light up. A finger on a slider only
  changes the clause once it goes sideways or lifts, so a swipe that scrolls the page changes nothing.
- **Read the flags.** Most come with a button that adds a clause or two to clear them.
- **Press Play,** or drag along the ruler, to see what's scheduled on each day and what a payment
  cancels. **Day by day** tells the same story in words.
- **Script a customer** of your own, or edit one of the six.
- **Stress test** runs 13 scripts on every plan, with the renewal on every weekday. Pick any of its
  273 squares to see that story. The scripts are made up, so the totals aren't a forecast.
- **Mark as in force,** below the clauses, and then edit your draft to see whom a change helps and hurts.
- **Export** downloads the rules and customers, or copies the rules as text. Undo takes back any
  change to them, and an edit that ends where it began leaves no step to undo.

Tabs share their work. One that has missed another's save catches up and asks you to make your change
again. If another tab changes the customer who's in your dialog, saving keeps both versions.

Customers have no ids, so the page can't always tell identical ones apart. If another tab changes or
removes any one of several identical customers while one of them is in your dialog, the page treats it
as yours. It shows its notice, offers no Remove, and saving adds a new customer. It does the same if
that tab's Undo or Open leaves it unsure which is yours.

A change that leaves no trace can't be noticed. A tab that's asleep while the last customer is removed
and an identical one added takes the two for one. And if another tab's Undo brings back a twin of the
last customer, it looks like an addition, so the two may trade places.

## Which failure a clause goes by

- A warning, suspension or write-off for a set day goes by the reason that the renewal failed, on day
  0, even if it's held to a weekday. No later failure changes that, on any card. The page writes its
  reasons as "Renewal failed: No funds".
- Every other clause goes by the latest failure.
- In a clause for a set day, a limit on attempts goes by the attempts made by that day. So a further
  attempt, as on a new card, can still bring someone under such a clause, or take them out of it.

## Entering the same card again

- The step "Enters the same card again" saves the card that's on file under the next card number, and
  puts that number on file. It's a card change like any other, and a script may have several.
- It's still one card. The bank gives the same answer for all of its numbers, paydays included, and
  sorting it out with the bank or closing it goes for all of them.
- Once any of its numbers has been reported as closed, a retry on any of them is blocked, and says which
  number was reported. A card that's been closed but not yet reported is tried once, as ever.
- "New card never tried" goes by cards too. A later attempt under any of a card's numbers clears it, and
  a card that had already been reported as closed isn't flagged.
- "Goes back to the first card" means card 1, and is a card change if any other number is on file.

## Comparing with the rules in force

- **Mark as in force** keeps a copy of the draft's clauses, even of none, in place of any earlier copy.
  You can read the copy, but edits, fixes and examples change only the draft. **Go back to the rules in
  force** makes it the draft again, and **Stop comparing** drops it. Each is one step to undo, or none
  if nothing changes. The copy keeps the clauses' order and those that are switched off, so going back
  restores them too.
- The copy is saved, shared between tabs, downloaded and opened with the rest of your work. A fresh
  page, Start over and older work have none.
- Both policies are played on today's customers, and judged by today's length of warning. It's a
  **loss** if a customer pays only under the rules in force, has a kind of flag only under the draft, or
  pays under both but is suspended first only under the draft. A **gain** is the reverse.
- A customer is **Worse** with only losses, **Better** with only gains, and **Mixed** with both. With
  neither, they're **Same** if the same things happen on the same days, blocked retries included, and
  otherwise **Changed**. Which clause acted, and what was canceled, don't count.
- Every total shows its value in force and the difference, and each view counts its grades.
- A timeline gives its grade, gains and losses. Like its flags, those are for the whole story, wherever
  Play has got to. Unless it's Same, the timeline in force is drawn under the draft's. Day by day tells
  either story. Fixes and lit marks belong to the draft alone.
- The stress test's squares can show grades, and picking one shows both stories, even if they're Same.
  While grades show, a script's name opens a customer with a loss, if it has one.
- Clauses that read the same are the same, so an edited clause is one added and one removed. Order,
  repeats and clauses that are switched off don't count.
- **Copy the comparison as text,** under Export, gives those clauses, both views' totals and counts, and
  every Worse or Mixed customer with their losses.

## What chasing and waiting cost

Both scorecards have these totals, whether or not you're comparing.

- **Attempts** include the renewal and one that succeeds, but no blocked retry or transfer.
- **Notices sent** are reminders, requests for a card and warnings.
- **Days of unpaid service** are, for each customer, the day of their payment, suspension or write-off,
  whichever is first, or 365 without one.

## Suggested fixes

- A suggested warning is for every reason. It covers the same plans as the cut-off, and comes just far
  enough ahead of the flagged customer's.
- A suggested write-off comes with a warning for its plan, as many days ahead as you've asked warnings
  to be. That's left out only if a set-day warning that's switched on, with no weekday and no limit on
  reason or attempts, already reaches the plan at least that far ahead. So some customers get two.
- A fix is only tried on the flagged customer, and may change things for others. A write-off can come
  before someone else would have paid, for instance. So the message after a fix says how many of your
  customers and of the stress test's 273 it gave a loss, even with a gain beside it, and names the first
  three of yours. That's against the draft just before it, whatever is in force. It's a warning if anyone
  in either group has a loss.

## The rules that it keeps

These are proved for every policy and every customer, on every day of a story. The claims are in
`site/src/rules`, and `stet prove --list-claims` prints them. They're about the stories that are worked
out. What a bank answers, when a customer acts and what the page shows are only tested.

- **An invoice is never collected twice.** A customer's transfer is recorded while it's open. Once it's
  paid, by card or by transfer, no retry, notice or suspension follows. Everything that was still
  scheduled is recorded as canceled, as it is at a write-off.
- **A card reported as closed is never retried,** even if the customer changes to another card and
  back, or enters it again under a new number. A retry that's due on any other card does collect, if the
  bank would accept it.
- **Entering a card again never mends it or spoils it.** The proved part is the step itself: the new
  number starts with just what was wrong with the old one, if anything, and no other card changes. That
  later retries get the same answer as the old number would is only tested.
- **Changing cards never resets the days overdue.** An open invoice is always as many days overdue as
  have gone by, and clauses go by that count. The change itself adds only what the clauses for a card
  change ask for, and leaves the attempts and the rest of the schedule alone.
- **Nobody can put off a deadline.** A deadline is a warning, suspension or write-off for a set day, with
  no limit on attempts. It comes on its day, or the weekday that it's held to, for everyone whose plan
  and renewal it fits, whatever they do with their cards. So does any other clause for a set day that
  has no limit on reason or attempts. The exceptions are an invoice that's settled first, and a second
  suspension.
- **What's scheduled isn't passed over.** No day ends with one of its actions still waiting. But a failed
  attempt, even on a new card, can take someone out of any other clause for a set day. So a suspension
  that's limited by attempts may never come.
- **Nobody is written off by a suggested write-off without a warning far enough ahead.** That holds
  for every customer, until you change the rules again or ask for longer warnings.
- **The three flags are raised exactly when they should be.** A story is played for 365 days, or until
  it's settled.
  - "Suspended without warning": service was cut off with no warning far enough ahead.
  - "Overdue forever": the invoice is still open on day 365.
  - "New card never tried": the invoice is unpaid, and the customer added a card, or entered one again,
    that didn't go to the bank afterwards under any of its numbers. One that had already been reported
    as closed doesn't count, nor does one that's replaced on the same day. It names the latest day
    that counts.
- **The scorecard's totals and the stress test's verdicts** agree with the stories and their flags.
  That includes the attempts, the notices and the days of unpaid service.
- **Anyone with a loss is Worse or Mixed.** Losses and gains are exactly those under "Comparing with the
  rules in force". Nothing else is one, so a customer who pays later, or whose suspension comes sooner,
  may be just Changed. Same means no gain or loss, and the same attempts, blocked retries, notices, card
  changes, cut-offs and payment on the same days.
- **A fix only counts as harmless if nobody has a loss,** on the timelines or in the stress test. That
  decides whether its message is a warning. The message's numbers and names are only tested.
- **Swapping the policies swaps gains with losses,** and Better with Worse. A policy that's compared
  with itself leaves everyone Same.

It's also proved that a clause fits an invoice just when its limits say so, and that it then picks the
right day. The rest is only tested:

- That each failure and card change sets off the right clauses, that a clause for a set day leaves
  alone anyone whose reason or attempts it doesn't fit, and the order of a day's actions. The same goes
  for when scripted customers act, when they have money and what their banks answer. All of that is
  compared with a separate, slow model, on generated policies with waits of up to 60 days, both for a
  whole year and stopped partway (`rules/model.tests`).
- That a card which is entered again takes the next number in turn, and that sorting it out with the bank
  or closing it goes for all of its numbers. Those are compared with the model too, as are scripts that
  never enter a card again.
- The days that "Suspended without warning" gives for the cut-off and the warning.
- Which days and plans a fix picks, and that it leaves out a warning that isn't needed.
- That the page passes the rules the right clauses, customers and length of warning, and which 273
  customers the stress test has. That includes which of two policies is the draft, and that comparing
  changes no story.
- That no edit on the page changes the rules in force, and that marking, going back and stopping are
  one step each. Those are tested on generated edits. Only the step that puts new clauses in the draft
  is proved to leave the rules in force alone.
- That the page and the copied text name every loss, the counts of grades, and which clauses are
  listed as added and removed.
- That notices don't cover each other on a timeline, which is measured in Chromium from 320 pixels up.
  The stacking is proved, if it's told the right width for a mark.
- That saving or removing goes to the customer who was opened, and not an identical one. That's compared
  with a model that knows who is who. It's only proved that the customer who's found is identical.
- That scrolling over an open clause changes nothing, which is tried by finger and wheel in Chromium.
- That a file with an unknown name is refused, and that any download opens again.
- The wording, the drawing, saving and undo. Tests read those back, and compare them with answers
  worked out by hand. That every Undo changes something is tested on generated edits.
- That the page doesn't stop with an error. The proofs say nothing of a story that does.

Three things are checked as it runs:

- A suggested fix is played through before it's offered. It's proved that one is only offered if it
  clears that flag for that customer without raising another kind, but that one is ever found is
  only tested.
- Two stories are only compared if they're the same customer's.
- Numbers and names that are typed, or read from a file or from storage, are checked against their
  limits, and refused if they're outside them.

## Other rules and limits

- "Forever" means 365 days. An invoice that would be settled later than that is flagged too.
- Only a payment or a write-off ends an invoice, so a customer who's suspended and never written off
  is overdue forever. Retries go on during a suspension.
- Only a warning counts as a warning, and it has to come 3 days ahead, which you can change. It
  doesn't expire, so one on day 1 covers a cut-off on day 300. A write-off cancels the subscription, so
  it needs a warning too.
- A card is reported as closed when an attempt fails for that reason. A retry that's blocked isn't an
  attempt, and sets off no further clause.
- The renewal is attempt 1, on day 0. Attempts are counted for the invoice, across all its cards.
- Every clause that fits is followed. On each day the customer acts first, and then come the retry,
  the notices, a suspension and a write-off, each at most once.
- A first payday is always the first Friday after the renewal, whatever that failed for. So nobody who's
  paid fortnightly starts in their off week.
- A story ends when the invoice is settled, and the customer's later steps are dropped, even a transfer.
- "Sorts it out with the bank" mends a block or a lack of funds on the card that's on file. It does
  nothing for an expired or closed one.
- The copied comparison gives your own customers by name alone.
- A printout needs background graphics, and in high contrast "Suspended without warning" looks like
  "Written off".
- A clause or a script can name up to 60 days. There are three plans, with fixed prices.
- A timeline draws up to 13 weeks. One that's chased without end stops sooner, once its clauses only
  repeat themselves. A diary lists 60 lines until you ask for the rest.
- Notices and cut-offs that would cover each other on a timeline are stacked, each above its own day.
- Examples, Start over and Open replace your work without asking. Undo brings it back, but is forgotten
  at a reload or when another tab saves. Escape or a reload drops a customer who isn't saved yet, and
  a browser that's killed can lose its last minute.
- A file is refused if it has a name that the page doesn't know in that place, at any depth, and the
  message gives the name. Names that are left out take their defaults. In work that's saved in the
  browser, unknown names are skipped.
- Saved text that can't be read is set aside as `workspace.unread`, and the page starts from the
  examples and says so. It has no way to get that text back.

## The code

In `site/src`, `rules/` has the rules and the simulation, with no page in them, and `words/` turns
their results into sentences and positions. `desk.stet`, `playback.stet` and `spotlight.stet` hold the
state, and `views/` draws it.

The page uses Stet's look, icons, data table, dialogs, menus, tabs, toasts, tooltips, shortcuts, range
slider, file button and undo. It leaves out these parts:

- extra/sortable, since the order of clauses has no effect, and dragging them would suggest that it did.
- extra/panes, since the rules need only one width, and the two columns have to stack on a phone.
- extra/zoomable, since the timelines fit the window and share one ruler, which panning would lose.
- extra/diff_view, since it compares text in order, and marks the words that changed. Here order and
  repeats don't count, and an edited clause is one added and one removed.
- MultiSelect, since three plans and four reasons are quicker to see and tick as checkboxes.
