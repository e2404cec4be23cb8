# Notes

## Open questions
None.

## Rules that must always hold
1. A sorting job's input kilograms equal its outputs plus what it passed on to other heaps plus its
   waste plus its stated difference.
2. Metal is never counted in two heaps, or both in an unsorted heap and in a finished pile.
3. Nothing leaves a heap or a pile that wasn't in it.
4. Sorting is recommended only when the expected gain exceeds its labor and disposal costs.
5. Paying the ceiling price leaves the yard its margin, if the scrap yields what it has before.
   That also goes for a kind that can only be sold as it is.
6. The owner is warned whenever more of a grade is promised than the yard can recover.
7. Only the owner sets prices, promises sales and corrects the books.
8. A yield rests on at least 1,000 kg of sorting, or on every job of that kind that isn't voided.
9. No new job leaves more than 5% of its input to the difference, either way.
10. No kind ever leads back to itself, even when jobs are recorded and heaps are corrected at the
    same moment.
11. Ceilings and advice allow for the labor and disposal of every stage that they count on.
12. Correcting a heap moves no weight, and alters no purchase, job or delivery.
13. A job teaches just one kind, the one that its heap has now.
14. Once a token is ended or replaced, it saves nothing and gets no other token.
15. A job entered in place of another stays older than the jobs that came after the original.
16. Delivering extra on one sale never lessens what's owed on another, or hides a shortage.

## Other rules
- A database serves one yard, with one currency. Each grade has one pile.
- Names are compared exactly, so "Motors", "motors" and "Motors " can be three kinds, each with its
  own yield. The same goes for grades and heaps. Adding one with a name in use, or renaming one to
  it, gets 409 with `name_taken`.
- Weights have three decimal places, prices per kilogram four, and money and hours two. A number
  with more is refused, not rounded.
- One weighing or sale is at most 1,000,000 kg, and a heap or a pile holds at most 10,000,000 kg. A
  price or a wage is at most 1,000,000.
- A job takes at least 1 kg, and more than 0 and at most 1,000 hours, counted over all its hands. It
  lists each grade once, and may have no outputs.
- A difference may be negative, and any difference needs a reason. The outputs and what's passed on
  may not together outweigh the input, and nor may the waste.
- A difference of over 5% gets 422 with `difference_too_large`, whoever records it, and the message
  gives the most that's allowed, rounded down to the gram. Any other 400 or 422 comes first, and a
  404 or a 409 after. A job that was saved with more stays, still teaches, and can be voided.
- A job may pass weight on to as many as 20 heaps. One that's listed twice gets 400 with
  `repeated_heap`, an unknown one 404, and one that would overflow 409. A job shows its `to_heaps`
  in order of heap id, and `?to_heap_id=` lists voided jobs too.
- One kind leads to another if any job that isn't voided, however old, passed weight from a heap of
  the first to a heap of the second. A job that would make a kind lead back to itself, directly or
  through others, gets 409 with `kind_loop`. So does one that passes weight to its own kind. Any 400
  or 422 comes first, then the 404 for an unknown heap, and other refusals after.
- A heap of under 1 kg is estimated and advised on like any other, though no job can take it until
  more is added.
- A yard can have 200 grades, 200 kinds and 10,000 heaps, each with a name of its own. None can be
  deleted, and an empty heap can be filled again.
- The owner can correct a grade's metal. It then counts as if it had always been that metal, and its
  earlier one isn't kept. No weight, price, ceiling, advice or warning changes.
- The owner can correct a heap's name and its kind, even if it's empty. It then counts as if it had
  always been of the new kind. Its jobs take their places among that kind's others, in the order
  below, and what was passed to it counts as passed to that kind. Its earlier name and kind aren't
  kept.
- A correction that would make a kind lead back to itself gets 409 with `kind_loop`. An unknown
  heap's 404 comes first, then a bad field's 400, an unknown kind's 404, `name_taken` and `kind_loop`.
  Two heaps that were entered as each other's kind can be swapped by way of a third kind.
- A purchase's amount is rounded to the nearest cent, with a tie going to the seller.
- Estimates, ceilings and a heap's sorted value are rounded down. Its costs and its unsorted value
  are rounded up.
- A job's stated difference counts as neither metal nor waste, so it has no disposal cost.
- A kind's yield comes from its latest 20 jobs that aren't voided, added up by weight. If their
  inputs come to less than 1,000 kg, older jobs join them, whole and newest first, until the inputs
  reach 1,000 kg or none is left. Every report uses those same jobs, and `jobs` counts them all.
- Jobs are in the order that they were recorded, but one with `in_place_of` has the place of the job
  that it names, which may have taken that from another. That job can be on any heap, of any kind,
  and voided or not. Among jobs that share a place, the last recorded is the newest.
- `in_place_of` voids nothing, and lists stay in order of id. A job that names none doesn't show the
  field, and null names none. A hand who names a job gets 403, once the body can be read. An unknown
  job gets 404 as an unknown heap does, after any 422 and before any 409.
- A new kind's first trial sets its ceiling, however small.
- A yield's `to_kinds` says what share those jobs passed on to each kind, in order of kind id. Its
  grades, hours and waste are those of its own jobs.
- Estimates look through every stage, whether or not it pays. What the jobs passed on to each kind
  is estimated as a heap of that kind would be, with each grade rounded down to the gram, and added
  to what they got out themselves. Weight that reaches any kind with no job to learn from is carried
  along and rounded like one more grade, and counts in `unestimated_kg`.
- A passed-on kilogram is worth the better of its kind's unsorted price and sorting it, after labor
  and disposal, rounded down to four places. If that kind has no job, it's worth the unsorted price.
  This counts beside the metal in a ceiling and in `sorted_value`. The margin is taken once, on the
  kind that's bought, and `labor_cost` and `disposal_cost` are those of the heap's own stage.
- A kind with no job to learn from has no estimate or advice. Its ceiling is its unsorted price less
  the margin's share, with `jobs` and `sorted_kg` at 0. If that price is 0, it has no ceiling.
- The expected gain of sorting is the heap's sorted value, less what it would fetch unsorted. A
  kind's unsorted price is 0 until the owner sets one.
- An unsorted price of 0 means that someone hauls the scrap away for nothing. So what's passed on
  never costs any disposal unless it's sorted.
- A heap's metal is recoverable even if sorting it doesn't pay, or the promise is due today.
  Promises are compared by grade: one copper grade doesn't cover another.
- Ceilings and warnings forbid nothing. A purchase above the ceiling is recorded and marked, and a
  promise that the yard can't cover is recorded and warned of.
- The rates aren't shown to a clerk, who may still work them out from the ceilings and the yields.
- Ceilings and advice get 409 until the rates are set. Purchases are still taken, with no ceiling.
- The advice's `sort` and `leave` each have the most profitable heap first, and the older of two that
  tie. An empty heap is in no list.
- Past hours and waste are costed at today's rates, and metal at today's prices. A purchase keeps
  the ceiling and the mark that it was recorded with, even if its heap is corrected.
- A sale that isn't canceled is delivered exactly when its `delivered_kg` is at least its weight, and
  is otherwise open, even after its due date. Only an open sale owes anything, or can be canceled.
- A sale's deliveries that aren't voided may total 5% over its weight. More gets 409 with
  `more_than_owed`, and the message gives the most that the load may weigh, rounded down to the gram.
  The whole load comes off the pile, and counts in `delivered_kg`.
- The owner can record a delivery on a sale that's canceled or delivered, which keeps its status. A
  clerk gets `sale_closed`. That comes first, then `more_than_owed`, and then `not_enough`.
- A warning's `first_at_risk` is the first sale that goes short if they're filled by due date, with
  the older of two on one day first. It doesn't consider how long sorting takes.
- A void is refused if a heap or a pile no longer holds the weight that it would take back, which
  includes what a job passed on. So to correct a record whose weight has moved on, enter the right
  one first, where that's possible.
- A voided job teaches no yield, and nor does an adjustment. Voiding a delivery reopens its sale
  only if that then falls short, and wasn't canceled.
- Ending or replacing a token waits for any write that's being saved with it. Every other write with
  that token gets 401, however long ago it was begun. A read that was begun may still be answered.
- ADMIN_TOKEN signs in as account 1, an owner. It can only be ended by changing the setting and
  restarting every copy, and that account can have no other token.
