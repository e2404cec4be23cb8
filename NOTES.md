# Notes

## Open questions
SPEC.md is silent on these. Each says what the service does until the owner decides otherwise.

- **What is the "expected gain" of sorting?** It's what the sorted metal would sell for, less what
  the heap would fetch unsorted. A kind's unsorted price is 0 until the owner sets one.
- **May the stated difference be negative, and how large may it be?** It may be negative, since
  scales disagree and waste gets wet, and any difference needs a reason. But neither the metal nor
  the waste may by itself outweigh the input. There's no other tolerance.
- **Is stripping a stage of its own?** No. One job takes scrap from a heap to finished piles. Scrap
  that's only half taken apart stays in its heap, and is left out of the job's input.
- **Which jobs teach a yield?** A kind's latest 20, by weight, so that the yield follows a change in
  what sellers bring. A kind that has never been sorted has no estimate, ceiling or advice.
- **Is a heap's metal "recoverable" if sorting it doesn't pay?** Yes, since it can still be got out
  to keep a promise. Promises are compared by grade: one copper grade doesn't cover another.
- **Do ceilings and warnings forbid anything?** No. A purchase above the ceiling is recorded and
  marked, and a promise that the yard can't cover is recorded and warned of.

## Rules that must always hold
1. A sorting job's input kilograms equal its outputs plus its waste plus its stated difference.
2. Metal is never counted both in an unsorted heap and in a finished pile.
3. Nothing leaves a heap or a pile that wasn't in it.
4. Sorting is recommended only when the expected gain exceeds its labor and disposal costs.
5. Paying the ceiling price leaves the yard its margin, if the scrap yields what it has before.
6. The owner is warned whenever more of a grade is promised than the yard can recover.
7. Only the owner sets prices, promises sales and corrects the books.
