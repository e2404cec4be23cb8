# Notes

## Open questions
- **Should a new kind's first small trial set its ceiling?** It does, since a yield rests on every
  job when there's less than 1,000 kg. So one rich 1 kg trial can take a ceiling from 0.45 to 4.104.
  The alternative is to keep the unsorted ceiling until 1,000 kg have been sorted.

## Rules that must always hold
1. A sorting job's input kilograms equal its outputs plus its waste plus its stated difference.
2. Metal is never counted both in an unsorted heap and in a finished pile.
3. Nothing leaves a heap or a pile that wasn't in it.
4. Sorting is recommended only when the expected gain exceeds its labor and disposal costs.
5. Paying the ceiling price leaves the yard its margin, if the scrap yields what it has before.
   That also goes for a kind that can only be sold as it is.
6. The owner is warned whenever more of a grade is promised than the yard can recover.
7. Only the owner sets prices, promises sales and corrects the books.
8. A yield rests on at least 1,000 kg of sorting, or on every job of that kind that isn't voided.
9. No new job leaves more than 5% of its input to the difference, either way.

## Other rules
- A database serves one yard, with one currency. Each grade has one pile.
- Names are compared exactly, so "Motors", "motors" and "Motors " can be three kinds, each with its
  own yield. The same goes for grades and heaps. Adding one with a name in use, or renaming one to
  it, gets 409 with `name_taken`.
- Weights have three decimal places, prices per kilogram four, and money and hours two. A number
  with more is refused, not rounded.
- One weighing or sale is at most 1,000,000 kg, and a heap or a pile holds at most 10,000,000 kg. A
  price or a wage is at most 1,000,000.
- A job takes at least 1 kg, and more than 0 and at most 1,000 hours, counted over all its hands. It
  lists each grade once, and may have no outputs.
- A difference may be negative, and any difference needs a reason. Neither the metal nor the waste
  may by itself outweigh the input.
- A difference of over 5% gets 422 with `difference_too_large`, whoever records it, and the message
  gives the most that's allowed, rounded down to the gram. Any other 400 or 422 comes first, and a
  404 or a 409 after. A job that was saved with more stays, still teaches, and can be voided.
- Stripping isn't a stage of its own. One job takes scrap from a heap to finished piles.
- A heap of under 1 kg is estimated and advised on like any other, though no job can take it until
  more is added.
- A yard can have 200 grades, 200 kinds and 10,000 heaps, each with a name of its own. None can be
  deleted, and an empty heap can be filled again. A heap's kind and a grade's metal can't change.
- A purchase's amount is rounded to the nearest cent, with a tie going to the seller.
- Estimates, ceilings and a heap's sorted value are rounded down. Its costs and its unsorted value
  are rounded up.
- A job's stated difference counts as neither metal nor waste, so it has no disposal cost.
- A kind's yield comes from its latest 20 jobs that aren't voided, added up by weight. If their
  inputs come to less than 1,000 kg, older jobs join them, whole and newest first, until the inputs
  reach 1,000 kg or none is left. Every report uses those same jobs, and `jobs` counts them all.
- A kind with no job to learn from has no estimate or advice. Its ceiling is its unsorted price less
  the margin's share, with `jobs` and `sorted_kg` at 0. If that price is 0, it has no ceiling.
- The expected gain of sorting is what the sorted metal would sell for, less what the heap would
  fetch unsorted. A kind's unsorted price is 0 until the owner sets one.
- A heap's metal is recoverable even if sorting it doesn't pay, or the promise is due today.
  Promises are compared by grade: one copper grade doesn't cover another.
- Ceilings and warnings forbid nothing. A purchase above the ceiling is recorded and marked, and a
  promise that the yard can't cover is recorded and warned of.
- The rates aren't shown to a clerk, who may still work them out from the ceilings and the yields.
- Ceilings and advice get 409 until the rates are set. Purchases are still taken, with no ceiling.
- The advice's `sort` and `leave` each have the most profitable heap first, and the older of two that
  tie. An empty heap is in no list.
- Past hours and waste are costed at today's rates, and metal at today's prices. A purchase keeps
  the ceiling that applied when it was recorded.
- A sale stays open after its due date, until it's delivered in full or canceled. A delivery can't
  be more than is still owed.
- A warning's `first_at_risk` is the first sale that goes short if they're filled by due date, with
  the older of two on one day first. It doesn't consider how long sorting takes.
- A void is refused if the heap or a pile no longer holds the weight that it would take back. So to
  correct a record whose weight has moved on, enter the right one first, where that's possible.
- A voided job teaches no yield, and nor does an adjustment. Voiding a delivery reopens its sale,
  unless that was canceled.
- ADMIN_TOKEN signs in as account 1, an owner. It can only be ended by changing the setting, and
  that account can have no other token.
