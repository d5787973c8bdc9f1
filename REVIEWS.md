# Reviews

## 2027-01-09, at c3948ab

One small bug, which needs two tabs. Nothing that I tried breaks SPEC.md's three rules.

### What I tried

All of it was on the built page, in Chromium.

- 3,000 random customers, many of whom enter a card again, under 200 random pairs of policies, against a
  model that I wrote apart from the project's. Every past event in the diaries, and every outcome, flag,
  grade and cost agreed, and 199 suggested fixes each cleared a flag. So did the stress test's recovered
  money, costs and grades for Strict against the first draft.
- 6,000 random clicks, double clicks and keys in 50 sessions. None panicked, and undoing everything,
  redoing it and reloading each gave back the right work.
- Blank, fractional and too large numbers, and odd names. Files that are empty, cut short, out of range or
  opened twice, and a download opened after Start over. Full storage, unreadable saved text and two tabs.
- A 360-pixel screen, 300 customers, and endless daily retries with 12 notices. No step took over 1.2 s.

### Bug: a save can overwrite the wrong one of two identical customers

**Input.**
1. On a fresh page, choose Strict. In the stress test, pick "Paid on Fridays" for Starter on a Monday, and
   press "Add to the timelines". Do that twice.
2. Edit the first of the two, set the plan to Team, and leave the dialog open.
3. In a second tab, edit that same first one, set the plan to Enterprise, and save.
4. Save in the first tab.

**Right answer.** Three such customers, on Enterprise, Starter and Team. README.md says that saving keeps
both versions when another tab changes the customer in your dialog, and nobody edited the second customer.
When the customer has no twin, both versions are kept and nobody else is touched.

**What it did.** It left two, on Enterprise and Team. The second customer, on Starter, was overwritten in
both tabs, and the dialog never showed "Another tab has changed or removed this customer". Undo in the first
tab brings them back.

### For the owner to decide

These look deliberate, and README.md names most of them. I saw each one, and each could hurt a user.

1. **Entering the same card again can get a customer out of a suspension.** Take the first draft's retry,
   a retry on the day of a card change, a warning on day 10, a suspension on day 14 limited to "Attempt 4",
   and a write-off on day 60. A silent customer with an expired card is suspended on day 14. One who enters
   it again on day 12 makes attempt 5, keeps service until day 60, and has no flag.
2. **A fix can cost money while its message reports no loss.** Under the first draft, script an Enterprise
   customer with a bank block who pays by transfer on day 30, and press Viktor's fix. That customer is now
   written off on day 28, and the message says "It gave none of the stress test's 273 customers a loss".
   It doesn't count your own customers.
3. **A much earlier suspension isn't a loss.** With a warning on day 0 and a write-off on day 60, move a
   suspension from day 30 to day 3. A customer who pays on day 40 is without service for 37 days in place
   of 10, and is only Changed. So the copied comparison wouldn't list them.
4. **A closed card that's entered again can hide a card that matters** (README.md's open question). Both
   cases use the first draft, and a renewal that fails for a closed card.
   - They add a working card on day 5, go back to the first on day 6, and enter it again on day 7. The flag
     names only day 7, and says "no clause can retry it", beside a button that says "Add a retry". It says
     nothing of the working card.
   - They enter the card again on day 2, and add one with no funds on day 15. No fix is offered for day
     15's flag, though one is without the step on day 2.
5. **"New card never tried" can be about a card that was tried.** Under the first draft, enter an expired
   card again on days 1 and 2. It's retried three times as card 3, and flagged for day 1.
6. **A warning never expires, and a timeline stops at 13 weeks.** With a warning on day 1, retries 60 days
   apart and a suspension on day 300, that suspension isn't flagged as unwarned, and is past the end of the
   timeline. Day by day has it.
7. **Replaced work is easily lost for good.** Start over doesn't ask, and Undo is gone after a reload, or
   as soon as another tab saves anything. If saved text can't be read, the page can't get it back, and its
   notice goes at the first edit.
8. **No payday counts until the first Friday after the renewal, whatever the renewal failed for.** Neither
   README.md nor the help says so. Under Strict, take a customer who's paid every Friday, which lasts 2
   days, and whose card fails as expired on a Friday. If they add a card with no funds on day 1, it fails
   that Saturday for no funds.

## 2027-01-09, at 1ed486f

A second look at the same program, where the review above didn't look. I found no new bug. The one above
hasn't been fixed, since no code has changed.

### What I tried

All of it was on the built page, in Chromium.

- What's drawn, for 1,200 random customers under 150 pairs of policies, against a model of my own. Each
  was read in full and with Play stopped on three days, which made 7,092 timelines. Every mark's words and
  day agreed, scheduled and canceled ones included, and so did the days shaded "Card would work".
- 238 clauses that were said to do nothing. In the model, removing each one changed nothing that happens.
- 50 copied comparisons. Each named just the losses that the timelines and the stress test's squares show.
- Numbers typed a key at a time, such as a 9 that becomes 90, and then left by Escape, a click or a reload.
  Ctrl+Z in a field and in a dialog, the mouse wheel over a field, and the sliders by mouse, keys and touch.
- Double clicks on a fix, Delete and Remove, edits during Play, sorting the stress test, 1,000 undos,
  blocked storage, and the browser's Back button after another tab's save.
- Files with a byte order mark, in another encoding, with the work twice, or with it inside another object.
- Dark mode, high contrast, printing, and screens down to 320 by 256 pixels.

### For the owner to decide

I saw each of these, and each could mislead a user. None is in the list above.

1. **Someone who's paid every other Friday is never in their off week.** Their payday is always the first
   Friday after the renewal, and no script can change that. So a policy with just one retry, on that Friday,
   collects from all 21 "Paid fortnightly" customers, as it does from the weekly ones. That flatters a short
   policy, and neither README.md nor the help says so.
2. **A transfer that's due after the invoice is settled is dropped, without a word.** Both cases use the
   first draft, and a Team customer with a bank block. README.md's "A customer's transfer is always
   recorded" holds only while the invoice is open.
   - They pay by transfer on day 30. They're written off on day 25, and Day by day has no transfer.
   - They sort it out with the bank on day 1, and pay by transfer on day 4. The card is charged on day 3,
     and the transfer never happens. So the page can't show a transfer that crosses with a retry.
3. **"Sorts it out with the bank" goes to whichever card is on file, and even gives it funds.** Under the
   first draft, a customer with a bank block adds a card with no funds on day 1, and sorts it out on day 2.
   Attempt 2 collects from the card with no funds. On an expired card the step does nothing, and Day by day
   leaves it out. Neither README.md nor the help says what the step mends.
4. **A printout hides the worst results.** Printed without background graphics, the stress test's
   "Suspended without warning" squares are just pale letters, and four of the key's five symbols are blank.
   On a timeline, notices and cut-offs that happened are empty boxes. In high contrast mode, that verdict
   looks the same as "Written off".
5. **On a phone, scrolling can change a clause.** Open R1, and swipe up from the middle of "Attempts so
   far". The page scrolls, and "Attempts 1 to 3" becomes "Attempts 1 to 10". Undo takes it back, if you
   notice. The browser's plain slider does the same.
6. **A misspelled limit in a file is dropped, which widens its clause.** In a download of the first draft,
   change C1's `"plans"` to `"plan"`, and open it. The page says "Opened", and now suspends Enterprise too.
7. **The copied comparison can't tell your customers apart if they share a name,** as those added from one
   row of the stress test do. Mark the first draft, choose Strict, and add Starter's seven "Paid on Fridays".
   It lists "Paid on Fridays (Worse): Stops paying." twice, with no plan or weekday.
