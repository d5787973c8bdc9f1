# Failed Payment Retry Rules

When a subscription's renewal fails, someone has to decide when to try the card again, when to write
to the customer and when to cut off service. This page lets a billing manager write those rules as
clauses, and shows what they do to customers who get paid on Friday, replace a card or never respond.
It runs in the browser, with no server, and keeps your work in the browser's storage.

It's written in Stet, whose pages are experimental. It has only been tried in Chromium.

    stet run --watch    # serves it on this computer, and prints the address
    stet prove          # proves the claims
    stet test           # runs the tests
    stet release        # writes the site to site/dist

## Using it

It opens on a first draft that looks sensible and has three holes in it.

- **Open a clause** to change its timing, or limit it by failure reason, plan, attempts and days
  overdue. The timelines follow at once, and the clause's own marks light up.
- **Read the flags.** Most come with a button that adds a clause to clear them.
- **Press Play,** or drag along the ruler, to see what's scheduled on each day and what a payment
  cancels. **Day by day** tells the same story in words.
- **Script a customer** of your own, or edit one of the six.
- **Stress test** runs 13 scripts on every plan, with the renewal on every weekday. Pick any of its
  273 squares to see that story. The scripts are made up, so the totals aren't a forecast.
- **Export** downloads the rules and customers, or copies the rules as text. Undo takes back any
  change to them.

## The rules that it keeps

These are proved for every policy and every customer, in `site/src/rules/invoice.stet`, `story.stet`
and `flags.stet`.

- **An invoice is never collected twice.** Once it's paid, by card or by transfer, nothing is left
  pending, and no retry, notice or suspension follows.
- **A card reported as closed is never retried,** even if the customer changes to another card and
  back. A retry that's due on any other card does collect, if the bank would accept it.
- **Changing cards never resets the days overdue.** The change leaves the count, the attempts and
  everything that's scheduled as they were, and an open invoice is always as many days overdue as
  have gone by.
- **The two main flags are exact.** Given a story, "Suspended without warning" is raised just when
  service was cut off with no warning far enough ahead, and "Overdue forever" just when the invoice
  is still open at its end.

The rest is only tested:

- Which clauses apply, the days that they choose, and what scripted customers and their banks do.
  That's compared with a separate, slow model on generated policies (`rules/model.tests`).
- The third flag, the totals, the wording, the drawing, saving and undo. Page tests read those back,
  and compare them with answers worked out by hand.
- The suggested fixes. Each is played through before it's offered, and is only offered if it clears
  that flag for that customer without raising another kind. It may change things for other customers.

## Where the brief was silent

- "Forever" means 365 days. An invoice that would be settled later than that is flagged too.
- Only a payment or a write-off ends an invoice, so a customer who's suspended and never written off
  is overdue forever. Retries go on during a suspension.
- Only a warning counts as a warning, and it has to come 3 days ahead, which you can change. It
  doesn't expire. A write-off cancels the subscription, so it needs a warning too.
- A card is reported as closed when an attempt fails for that reason. A retry that's blocked isn't an
  attempt, and sets off no further clause.
- The renewal is attempt 1, on day 0. Attempts are counted for the invoice, across all its cards.
- Every clause that fits is followed. On each day the customer acts first, and then come the retry,
  the notices, a suspension and a write-off, each at most once.
- A clause or a script can name up to 60 days. A timeline draws up to 13 weeks, and a diary lists up
  to 60 lines. There are three plans, with fixed prices.

## The code

In `site/src`, `rules/` has the rules and the simulation, with no page in them, and `words/` turns
their results into sentences and positions. `desk.stet`, `playback.stet` and `spotlight.stet` hold the
state, and `views/` draws it.

The page uses Stet's look, icons, data table, dialogs, menus, tabs, toasts, tooltips, shortcuts, range
slider, file button and undo. It leaves out these parts:

- extra/sortable, since the order of clauses has no effect, and dragging them would suggest that it did.
- extra/panes, since the rules need only one width, and the two columns have to stack on a phone.
- extra/zoomable, since the timelines fit the window and share one ruler, which panning would lose.
- MultiSelect, since three plans and four reasons are quicker to see and tick as checkboxes.
