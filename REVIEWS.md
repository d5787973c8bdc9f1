# Reviews

## 2027-01-09, at c3948ab

One small bug, which needs two tabs. Nothing that I tried breaks SPEC.md's three rules.

### What I tried

All of it was on the built page, in Chromium.

- 3,000 random customers, many of whom enter a card again, under 200 random pairs of policies, against a
  model that I wrote apart from the project's. Every past event in the diaries, and every outcome, flag,
  grade and cost agreed, and 199 suggested fixes each cleared a flag. So did the stress test's recovered
  money, costs and grades for Strict against the first draft.
- 6,000 random clicks, double clicks and keys in 50 sessions. None panicked, and undoing everything,
  redoing it and reloading each gave back the right work.
- Blank, fractional and too large numbers, and odd names. Files that are empty, cut short, out of range or
  opened twice, and a download opened after Start over. Full storage, unreadable saved text and two tabs.
- A 360-pixel screen, 300 customers, and endless daily retries with 12 notices. No step took over 1.2 s.

### Bug: a save can overwrite the wrong one of two identical customers

**Input.**
1. On a fresh page, choose Strict. In the stress test, pick "Paid on Fridays" for Starter on a Monday, and
   press "Add to the timelines". Do that twice.
2. Edit the first of the two, set the plan to Team, and leave the dialog open.
3. In a second tab, edit that same first one, set the plan to Enterprise, and save.
4. Save in the first tab.

**Right answer.** Three such customers, on Enterprise, Starter and Team. README.md says that saving keeps
both versions when another tab changes the customer in your dialog, and nobody edited the second customer.
When the customer has no twin, both versions are kept and nobody else is touched.

**What it did.** It left two, on Enterprise and Team. The second customer, on Starter, was overwritten in
both tabs, and the dialog never showed "Another tab has changed or removed this customer". Undo in the first
tab brings them back.

### For the owner to decide

These look deliberate, and README.md names most of them. I saw each one, and each could hurt a user.

1. **Entering the same card again can get a customer out of a suspension.** Take the first draft's retry,
   a retry on the day of a card change, a warning on day 10, a suspension on day 14 limited to "Attempt 4",
   and a write-off on day 60. A silent customer with an expired card is suspended on day 14. One who enters
   it again on day 12 makes attempt 5, keeps service until day 60, and has no flag.
2. **A fix can cost money while its message reports no loss.** Under the first draft, script an Enterprise
   customer with a bank block who pays by transfer on day 30, and press Viktor's fix. That customer is now
   written off on day 28, and the message says "It gave none of the stress test's 273 customers a loss".
   It doesn't count your own customers.
3. **A much earlier suspension isn't a loss.** With a warning on day 0 and a write-off on day 60, move a
   suspension from day 30 to day 3. A customer who pays on day 40 is without service for 37 days in place
   of 10, and is only Changed. So the copied comparison wouldn't list them.
4. **A closed card that's entered again can hide a card that matters** (README.md's open question). Both
   cases use the first draft, and a renewal that fails for a closed card.
   - They add a working card on day 5, go back to the first on day 6, and enter it again on day 7. The flag
     names only day 7, and says "no clause can retry it", beside a button that says "Add a retry". It says
     nothing of the working card.
   - They enter the card again on day 2, and add one with no funds on day 15. No fix is offered for day
     15's flag, though one is without the step on day 2.
5. **"New card never tried" can be about a card that was tried.** Under the first draft, enter an expired
   card again on days 1 and 2. It's retried three times as card 3, and flagged for day 1.
6. **A warning never expires, and a timeline stops at 13 weeks.** With a warning on day 1, retries 60 days
   apart and a suspension on day 300, that suspension isn't flagged as unwarned, and is past the end of the
   timeline. Day by day has it.
7. **Replaced work is easily lost for good.** Start over doesn't ask, and Undo is gone after a reload, or
   as soon as another tab saves anything. If saved text can't be read, the page can't get it back, and its
   notice goes at the first edit.
8. **No payday counts until the first Friday after the renewal, whatever the renewal failed for.** Neither
   README.md nor the help says so. Under Strict, take a customer who's paid every Friday, which lasts 2
   days, and whose card fails as expired on a Friday. If they add a card with no funds on day 1, it fails
   that Saturday for no funds.
