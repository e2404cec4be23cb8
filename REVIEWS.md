# Reviews

## 2027-01-09, at ad28c68
**No bug was found.**

### What was tried
All of it ran against the built server, on Postgres.
- A separate model of NOTES.md, in exact fractions, over 24 random yards. It agreed on every refusal
  and at all of 3,400 comparisons of the reports. The yards had 15,000 jobs, 950 corrections, voids,
  chains of kinds, samples of nearly 1,000 jobs, and prices and weights at their limits.
- Odd names, numbers, dates, ids, nulls and filters. A stranger, the wrong role, an ended token, and
  an `Idempotency-Key` that was repeated, changed or shared.
- 600 races between two copies: a correction against a job or another correction that would close a
  loop, two renames to one name, and two voids of one job. Just one of each pair was saved.
- Ten callers retrying with keys while one copy was killed every three seconds. No record was lost or
  doubled, and the weights added up.
- 10,000 heaps and 5,000 jobs, entered through the API: no report took over 0.2 s. Every quota at
  once, with 200 chained kinds that each had 1,000 jobs of 1 kg: a report or a purchase took 3 to 4 s.

### For the owner to decide
README.md or NOTES.md names each of these, so none is counted as a bug. The most harmful is first.
Labor is 20 an hour, disposal 0.10, the margin 10% and copper 8. Motors fetch 0.50 unsorted, and
10,000 kg of them were bought.

1. **One small first job sets a kind's ceiling, and can silence the warnings.** The first job on the
   motors is 20 kg in, 1 hour and 20 kg of copper. Their ceiling goes from 0.45 to 6.30, the stock
   shows 9,980 kg of copper in the heaps, and a promise of 9,000 kg gets no warning. `/ceilings` shows
   that it rests on 20 kg, but `/stock`, `/advice` and `/warnings` don't. Should a kind need some least
   weight of sorting before it's trusted?
2. **A promise can rest on heaps that the advice says to leave.** After a job of 1,000 kg in, 100 hours
   and 100 kg of copper, the advice is to leave the motors, since sorting them would lose 16,110. A
   promise of 1,000 kg of copper, due today, gets no warning, though the pile has 100 kg. Should a
   warning say when a sale needs sorting that doesn't pay?
3. **A correction can be refused, with no short way round.** Bay 1, Motors, passes 500 kg to Bay 3,
   and 400 kg of that is then sorted. Changing Bay 3 to Motors gets `kind_loop`, which doesn't say which
   job is in the way. NOTES.md says to void that job, but that gets `not_enough` until Bay 3's own job
   is voided too. This belongs with the open question in NOTES.md.
4. **Reusing a bay by correcting it moves two ceilings, with no warning and no record.** Bay 1 and
   Bay 2 yield 12% and 30% copper as Motors, and Bay 2 is then emptied. A new heap called "Bay 2" gets
   `name_taken`, but changing the old one to Transformers gets 200. Their ceiling goes from 0.54 to
   1.917, on a job that sorted motors, and that of Motors from 1.2609 to 0.6048. Nothing keeps the old
   kind, or who changed it. At 10,000 heaps, the refusal even says "Use an empty one again."
5. **A grade that was entered as the wrong metal can't be corrected or deleted.** Aluminum that's
   entered as `copper` counts in the copper totals. Changing its `metal` gets 400.
6. **Names that look alike split a kind's yield.** "Motors " is accepted beside "Motors".
7. **Nonstop purchases starve the jobs that pass weight on.** With 50,000 transfers on record, four
   callers sent purchases and four sent such jobs for a minute, while the owner corrected a heap every
   few seconds. 4,215 purchases were saved but only 66 jobs, and one job got 503 after 14 s. README.md
   only reports that with a million transfers. One yard is unlikely to be so busy.

## 2027-01-09, at a288050
**One bug was found.** This review looked where the one above didn't, and its seven gaps still stand.

### Bug: an owner's token that has been ended can still get a new one, which lasts
**Input.** Account 2 is an owner, whose token has leaked or who has been dismissed.
1. Its holder sends `POST /accounts/2/token` with the body `{}`, but holds back the last byte.
2. The admin sends `DELETE /accounts/2/token`, and gets 204. `GET /rates` with that token gets 401.
3. A second later, the holder sends the last byte.

**The right answer** leaves account 2 with no token that works. README.md says that the `DELETE` ends
the account's token, and NOTES.md's rule 7 that only the owner sets prices. If the `POST` counts as
first, the `DELETE` ends its token too. If it counts as second, it gets 401.

**What it did.** The `POST` got 201 and a new token. `PUT /rates` with that got 200, even after a
restart. The admin was told that it had worked, and `/accounts` doesn't show who has a token.
- It happened every time that the byte was held for up to 2 s. At 3 s the request got 503.
- It needs no slow request. A caller that just renewed its own token in a loop, by ordinary requests,
  was still an owner after 122 of 200 `DELETE`s that had each got 204.
- Replacing the token by `POST` fails in the same way. The admin's new token then gets 401, and the
  holder's works.
- Other held writes are saved too. A second after the 204, an ended owner's token voided a purchase,
  and an ended clerk's recorded one.

### What else was tried
All of it ran against the built server, on Postgres, and none of it went wrong.
- Eight callers sent purchases, jobs, sales, deliveries, cancels, voids, adjustments and edits through
  two copies. They did it again while the link to the database was cut 1,600 times, 600 of them just
  after a commit. Nothing was lost or doubled, and the weights added up.
- Upgrading a yard from the build at 070df84, directly and by stages, with its old jobs, tokens and
  keys. A dump and a restore, four copies starting on an empty database, and a race for the last kinds.
- 28 requests that should be refused, with and without a key. Odd numbers in a `PATCH`, every paged
  list at three page sizes, and README.md's example as it's written.
- 50,000 jobs, 300,000 purchases and 60,000 deliveries on record. A delivery took 0.05 s, a job of 30
  grades 2 to 3 s and one of 200 grades 5 to 9 s. Thirty jobs sent at once were all saved within 20 s.
  Just after a restore, the first jobs took 16 s each, for about a minute.

### For the owner to decide
Each follows from a rule in README.md or NOTES.md, so none is counted as a bug. The most harmful is
first. The rates and prices are those of the review above.

1. **Entering an old job again makes it the newest, which moves the ceiling and can drop a warning.**
   A job of 4,000 kg in, 40 hours and 1,200 kg of copper is followed by 20 of 100 kg, 1 hour and 12 kg.
   The ceiling is 0.6048, and a promise of 2,400 kg is 480 kg short. The owner voids the old job, and
   enters it again with 41 hours. The ceiling is now 1.4913, and the warning is gone. A purchase that's
   entered again is likewise marked by today's ceiling: one at 1.00 lost its mark when its seller's
   name was mended. Should a record that replaces another keep its place?
2. **What's passed to a heap is taken to be as rich as the rest of that kind.** Transformers yield 30%
   copper. A job strips 120 kg from a tonne of motors, and puts the 880 kg of carcasses on the
   Transformers heap. The Motors ceiling is 2.3709 and the heaps show 3,720 kg of copper, against 0.6048
   and 1,080 kg had they been waste. README.md only tells hands to use a heap "of another kind". Should
   it say that this has to be a kind for just that scrap?
3. **A delivery on a canceled sale can be voided, but not entered again.** A pile has 700 kg. A load of
   600 kg is entered as 660, and the rest of its sale is canceled. The void gets 200, but the right
   delivery gets `sale_closed`, whether it's sent before or after. The pile shows 700 kg and holds 100,
   and a promise of 700 kg gets no warning. It takes an adjustment or a second sale to put right.
4. **A load that's a little over its sale can't be recorded as it was weighed.** 1,020 kg on a sale of
   1,000 kg gets `more_than_owed`, and a sale's weight can't be changed. If the clerk enters 1,000 kg,
   the pile keeps 20 kg that has left, until the owner adjusts it.
5. **A difference costs nothing to dispose of, and that can turn the advice.** With disposal at 0.50, a
   job of 1,000 kg in, 10 hours, 140 kg of copper and 860 kg of waste gives `leave`, with a loss of 90
   on the rest. If 50 kg of that waste is put down to difference, it gives `sort`, with a profit of 135.
