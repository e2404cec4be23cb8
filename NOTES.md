# Notes

## Open questions
None.

## Rules that must always hold
1. A sorting job's input kilograms equal its outputs plus what it passed on to other heaps plus its
   waste plus its stated difference.
2. Metal is never counted in two heaps, or both in an unsorted heap and in a finished pile.
3. Nothing leaves a heap or a pile that wasn't in it, even by a void.
4. Sorting is recommended only when the expected gain exceeds its labor and disposal costs.
5. Paying the ceiling price leaves the yard its margin, if the scrap yields what it has before.
   That also goes for a kind that can only be sold as it is.
6. Ceilings and advice allow for the labor and disposal of every stage that they count on.
7. The owner is warned whenever more of a grade is promised than the yard can recover.
8. Delivering extra on one sale never lessens what's owed on another, or hides a shortage.
9. Only the owner sets prices, promises sales and corrects the books.
10. No new job leaves more than 5% of its input to the difference, either way, whoever records it.
11. No kind ever leads back to itself, directly or through others, even when jobs are recorded and
    heaps are corrected at the same moment. One kind leads to another if any job that isn't voided,
    however old, passed weight from a heap of the first to a heap of the second.
12. A kind's yield, in every report, comes from the latest 20 jobs on the heaps that have that kind
    now, added up by weight. Older jobs join them, whole and newest first, until their inputs reach
    1,000 kg or none is left. Voided jobs and adjustments teach nothing. A job with `in_place_of` is
    as old as the job that it names, which may have taken that place from another. Among jobs that
    share a place, the last recorded is the newest.
13. Correcting a heap moves no weight, and alters no purchase, job or delivery.
14. Once a token is ended or replaced, it saves nothing and gets no other token.

## Other rules

### Names and numbers
- A database serves one yard, with one currency. It can have 200 grades, 200 kinds and 10,000 heaps.
  None can be deleted, and an empty heap can be filled again.
- No two grades, kinds or heaps have the same name, and one that's in use gets 409 with `name_taken`.
  Names are compared exactly, so "Motors", "motors" and "Motors " can be three kinds.
- Weights have three decimal places, prices per kilogram four, and money and hours two. A number
  with more is refused, not rounded.
- One weighing or sale is at most 1,000,000 kg, and a heap or a pile holds at most 10,000,000 kg. A
  price or a wage is at most 1,000,000.
- A purchase's amount is rounded to the nearest cent, with a tie going to the seller. So one at the
  ceiling can cost up to half a cent more than the margin allows.
- Estimates, ceilings, a heap's sorted value and a limit in a refusal's message are rounded down. A
  heap's costs and its unsorted value are rounded up, so one that barely pays can be in `leave`.

### Jobs and corrections
- A job takes at least 1 kg, and more than 0 and at most 1,000 hours, counted over all its hands. It
  may have no outputs, and may pass weight on to as many as 20 heaps. It lists each grade and heap once.
- A difference may be negative, and counts as neither metal nor waste, so it has no disposal cost.
  The outputs and what's passed on may not together outweigh the input, and nor may the waste. An old
  job with a difference of over 5% still teaches, and can be voided.
- `in_place_of` can name any job, on any heap, voided or not. A job that names none doesn't show the
  field, and null names none.
- Jobs are listed by id, newest first, and each shows its `to_heaps` in order of heap id. Voided
  records stay in the lists, even under `?to_heap_id=`.
- A heap can be corrected even if it's empty. Its earlier name and kind aren't kept, and nor is a
  grade's earlier metal. Two heaps can swap kinds by way of a third kind, where a loop is in the way.

### The order of refusals
A request with several faults is refused for the first of these.

| Request | Refusals, in order |
|-|-|
| A job | 400 for a body that can't be read. 403 for a hand who names a job. 400 with `repeated_grade`, `repeated_heap` or `reason_needed`. 422 with `outweighs_input`, `unbalanced` or `difference_too_large`. 404 for the job that it names. If it passes weight on, 404 for a heap, and 409 with `kind_loop`. Then 404, or 409 with `not_enough` or `too_much`, for each heap and then each pile, in order of id. Last, 400 for a NUL in its reason, which also takes the place of `difference_too_large` and `kind_loop` |
| A heap's correction | 404 for the heap, 400 for a field, 404 for the kind, and then 409 with `name_taken` or `kind_loop` |
| A delivery | 409 with `sale_closed`, `more_than_owed` or `not_enough` |

The messages for `difference_too_large` and `more_than_owed` give the most that's allowed.

### Estimates, ceilings and advice
- A yield shows its own jobs' grades, hours and waste, and in `to_kinds` the share that they passed on
  to each kind, in order of kind id. `jobs` counts all the jobs that it rests on.
- Estimates look through every stage, whether or not it pays. What the jobs passed on to each kind
  is estimated as a heap of that kind would be, with each grade rounded down to the gram, and added
  to what they got out themselves. Weight that reaches any kind with no job to learn from is carried
  along and rounded like one more grade, and counts in `unestimated_kg`.
- A kilogram brings in its sorted value less labor and disposal, or its kind's unsorted price if
  that's more. Its sorted value is that of its metal, plus what the weight that it passes on brings
  in as its next kind, at a price that's rounded down to four places. The ceiling is what it brings
  in, less the margin's share. The margin is only taken on the kind that's bought.
- A kind's unsorted price is 0 until the owner sets one, which means that someone hauls the scrap
  away for nothing.
- A kind with no job to learn from has no estimate, and its heaps are `unknown` in the advice. It
  brings in its unsorted price, with `jobs` and `sorted_kg` at 0. If that's 0, it has no ceiling.
- A heap's gain is its sorted value less its unsorted value. Its `labor_cost` and `disposal_cost` are
  those of its own stage.
- The advice's `sort` and `leave` each have the most profitable heap first, and the older of two that
  tie. An empty heap is in no list. One of under 1 kg is treated like any other, though no job can
  take it.
- Past hours and waste are costed at today's rates, and metal at today's prices. A purchase keeps
  the ceiling and the mark that it was recorded with.
- Ceilings and advice get 409 until the rates are set. Purchases are still taken, with no ceiling.
- Ceilings and warnings forbid nothing. A purchase above the ceiling is recorded and marked, and a
  promise that the yard can't cover is recorded and warned of.

### Sales
- A heap's metal is recoverable even if sorting it doesn't pay, or the promise is due today.
  Promises are compared by grade: one copper grade doesn't cover another.
- A warning's `first_at_risk` is the first sale that goes short if they're filled by due date, with
  the older of two on one day first.
- A sale that isn't canceled is delivered exactly when its `delivered_kg` is at least its weight, and
  is otherwise open, even after its due date or once a delivery is voided. Only an open sale owes
  anything, or can be canceled.
- A sale's deliveries that aren't voided may total 5% over its weight. The whole load comes off the
  pile, and counts in `delivered_kg`.
- Only the owner can record a delivery on a sale that's canceled or delivered, and it keeps its status.

### Access
- The rates aren't shown to a clerk, who may still work them out from the ceilings and the yields.
- Ending or replacing a token waits for any write that's being saved with it. Every other write with
  that token gets 401, however long ago it was begun. A read that was begun may still be answered.
- ADMIN_TOKEN signs in as account 1. It can only be ended by changing the setting and restarting
  every copy, and that account can have no other token.
