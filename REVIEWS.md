# Reviews

## 2027-01-09, at ad28c68
**No bug was found.**

### What was tried
All of it ran against the built server, on Postgres.
- A separate model of NOTES.md, in exact fractions, over 24 random yards. It agreed on every refusal
  and at all of 3,400 comparisons of the reports. The yards had 15,000 jobs, 950 corrections, voids,
  chains of kinds, samples of nearly 1,000 jobs, and prices and weights at their limits.
- Odd names, numbers, dates, ids, nulls and filters. A stranger, the wrong role, an ended token, and
  an `Idempotency-Key` that was repeated, changed or shared.
- 600 races between two copies: a correction against a job or another correction that would close a
  loop, two renames to one name, and two voids of one job. Just one of each pair was saved.
- Ten callers retrying with keys while one copy was killed every three seconds. No record was lost or
  doubled, and the weights added up.
- 10,000 heaps and 5,000 jobs, entered through the API: no report took over 0.2 s. Every quota at
  once, with 200 chained kinds that each had 1,000 jobs of 1 kg: a report or a purchase took 3 to 4 s.

### For the owner to decide
README.md or NOTES.md names each of these, so none is counted as a bug. The most harmful is first.
Labor is 20 an hour, disposal 0.10, the margin 10% and copper 8. Motors fetch 0.50 unsorted, and
10,000 kg of them were bought.

1. **One small first job sets a kind's ceiling, and can silence the warnings.** The first job on the
   motors is 20 kg in, 1 hour and 20 kg of copper. Their ceiling goes from 0.45 to 6.30, the stock
   shows 9,980 kg of copper in the heaps, and a promise of 9,000 kg gets no warning. `/ceilings` shows
   that it rests on 20 kg, but `/stock`, `/advice` and `/warnings` don't. Should a kind need some least
   weight of sorting before it's trusted?
2. **A promise can rest on heaps that the advice says to leave.** After a job of 1,000 kg in, 100 hours
   and 100 kg of copper, the advice is to leave the motors, since sorting them would lose 16,110. A
   promise of 1,000 kg of copper, due today, gets no warning, though the pile has 100 kg. Should a
   warning say when a sale needs sorting that doesn't pay?
3. **A correction can be refused, with no short way round.** Bay 1, Motors, passes 500 kg to Bay 3,
   and 400 kg of that is then sorted. Changing Bay 3 to Motors gets `kind_loop`, which doesn't say which
   job is in the way. NOTES.md says to void that job, but that gets `not_enough` until Bay 3's own job
   is voided too. This belongs with the open question in NOTES.md.
4. **Reusing a bay by correcting it moves two ceilings, with no warning and no record.** Bay 1 and
   Bay 2 yield 12% and 30% copper as Motors, and Bay 2 is then emptied. A new heap called "Bay 2" gets
   `name_taken`, but changing the old one to Transformers gets 200. Their ceiling goes from 0.54 to
   1.917, on a job that sorted motors, and that of Motors from 1.2609 to 0.6048. Nothing keeps the old
   kind, or who changed it. At 10,000 heaps, the refusal even says "Use an empty one again."
5. **A grade that was entered as the wrong metal can't be corrected or deleted.** Aluminum that's
   entered as `copper` counts in the copper totals. Changing its `metal` gets 400.
6. **Names that look alike split a kind's yield.** "Motors " is accepted beside "Motors".
7. **Nonstop purchases starve the jobs that pass weight on.** With 50,000 transfers on record, four
   callers sent purchases and four sent such jobs for a minute, while the owner corrected a heap every
   few seconds. 4,215 purchases were saved but only 66 jobs, and one job got 503 after 14 s. README.md
   only reports that with a million transfers. One yard is unlikely to be so busy.
