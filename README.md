# Scrap Sorted Into Grades

An HTTP service on Postgres for a scrap yard. The clerk records purchases onto unsorted heaps, and
yard hands record the jobs that sort those into piles of graded metal, or pass half-stripped scrap
on to the next heap. From the jobs it learns what each kind of scrap yields. It then estimates the
copper and aluminum in the heaps, sets the most the yard can pay, says which heaps repay sorting,
and warns of sales that the yard can't fill.

NOTES.md has the open questions, the rules and the limits.

## Running it
Build it with `stet release`. It needs Postgres 14 or later, and creates its own tables.

    export DATABASE_URL=postgres://yard:secret@localhost/yard
    export ADMIN_TOKEN=$(openssl rand -hex 16)    # the first owner's token
    out/main &                                    # HOST and PORT default to 127.0.0.1 and 8080

This sets up a yard, buys ten tonnes of motors, and takes a load through two stages. It strips a
tonne of the motors, sorts 200 kg of their stators, and asks for the reports.

    yard() { curl -s -H "Authorization: Bearer $ADMIN_TOKEN" "127.0.0.1:8080$@"; echo; }
    yard /rates -X PUT --json '{"labor_per_hour":20,"disposal_per_kg":0.1,"margin_percent":10}'
    yard /grades --json '{"name":"Burnt copper","metal":"copper","price_per_kg":8}'
    yard /grades --json '{"name":"Cast aluminum","metal":"aluminum","price_per_kg":1.5}'
    yard /kinds --json '{"name":"Motors","unsorted_price_per_kg":0.5}'
    yard /kinds --json '{"name":"Stators","unsorted_price_per_kg":0.8}'
    yard /heaps --json '{"name":"Bay 1","kind_id":1}'
    yard /heaps --json '{"name":"Bay 2","kind_id":2}'
    yard /purchases --json '{"heap_id":1,"seller":"Sam","kg":10000,"price_per_kg":0.45}'
    yard /jobs --json '{"heap_id":1,"hours":5,"input_kg":1000,"waste_kg":380,
      "outputs":[{"grade_id":1,"kg":20},{"grade_id":2,"kg":100}],
      "to_heaps":[{"heap_id":2,"kg":500}]}'
    yard /jobs --json '{"heap_id":2,"hours":4,"input_kg":200,"waste_kg":150,
      "outputs":[{"grade_id":1,"kg":50}]}'
    yard /sales --json '{"grade_id":1,"buyer":"Mill","kg":1500,"due_on":"2027-04-01"}'
    yard /stock       # 70 kg of copper in the pile, 1,305 kg in the motors and 75 kg in the stators
    yard /ceilings    # pay at most 0.8410 a kg for motors, and 1.3725 for stators
    yard /advice      # sort Bay 1 for a profit of 3,910.50, and then Bay 2 for 217.50
    yard /warnings    # the copper is 50 kg short

## For yard hands
Weigh in the whole load as a job's `input_kg`, even if you only strip part of the metal from it. If
you weigh in only the 20 kg of copper that you took from a tonne of motors, the service learns that
motors are pure copper.

Weigh whatever still has to be sorted, such as stators or stripped carcasses, and list it in
`to_heaps` with the heap that it went onto. That heap has to be of another kind, which the owner can
add. Scrap can't go back to a kind that it came from, however many stages ago. Sorting that heap is
then a job of its own.

List as waste whatever the yard pays to be rid of. Don't pass it to a heap, where an unsorted price
of 0 means that someone hauls it away for nothing, and the ceiling would leave out its disposal.

What the outputs, `to_heaps` and the waste don't account for is the job's `difference_kg`. It needs
a `difference_reason`, and may be at most 5% of the input, either way.

## Correcting a heap
If a heap was entered as the wrong kind, the owner can correct it. Say that Bay 2 holds windings:

    yard /kinds --json '{"name":"Windings"}'
    yard /heaps/2 -X PATCH --json '{"kind_id":3}'

The heap then counts as if it had always been of that kind. Its jobs teach that kind instead, and
what was passed to it counts as passed to that kind. No weight moves, and earlier purchases keep
their ceilings and marks. It's refused with `kind_loop` if a kind would then lead back to itself.

This is for mistakes. A bay that's reused for other scrap needs a new heap, or its old jobs would
teach the new kind.

## Mending a job
To mend a job, the owner voids it, and enters the right one with `in_place_of`. Say that job 2 took
5 hours, and not 4:

    yard /jobs/2/void -X POST
    yard /jobs --json '{"in_place_of":2,"heap_id":2,"hours":5,"input_kg":200,"waste_kg":150,
      "outputs":[{"grade_id":1,"kg":50}]}'

Yields then take the new job to be as old as job 2. **A job that's entered again without
`in_place_of` counts as new,** so it can push later jobs out of a yield, and move the ceiling and the
warnings.

`in_place_of` voids nothing, so both jobs count until the wrong one is voided. If that's refused
because its metal has moved on, enter the right one first.

## Routes
An account is a `hand`, a `clerk` or an `owner`, and signs in with a bearer token. An owner may call
every route. A field with a `?` may be left out.

| Route | Who | Body, or what it shows |
|-|-|-|
| `POST /purchases` | clerk | `heap_id, seller, kg, price_per_kg` |
| `POST /jobs` | hand | `heap_id, hours, input_kg, outputs: [{grade_id, kg}], to_heaps?: [{heap_id, kg}], waste_kg, difference_kg?, difference_reason?`, and from an owner `in_place_of?` |
| `POST /sales` | owner | `grade_id, buyer, kg, due_on`. The reply has any warning for that grade |
| `POST /sales/:id/cancel` | owner | Drops what's still owed |
| `POST /deliveries` | clerk | `sale_id, kg`. A sale's loads may total 5% over its weight. Only an owner can add one to a sale that's canceled or delivered |
| `POST /purchases/:id/void`, and the same for jobs and deliveries | owner | Undoes a mistake, and keeps its record |
| `POST /adjustments` | owner | `heap_id` or `grade_id`, `change_kg, reason`. For opening stock, a stocktake or a heap sold unsorted |
| `GET /stock` | all | Metal in the piles, and estimated in the heaps through every stage |
| `GET /kinds/:id/yield` | all | What a kind's own jobs have yielded and passed on to other kinds, and the hours that they took |
| `GET /ceilings` | clerk | The most to pay for each kind |
| `GET /advice` | owner | Heaps to `sort` and to `leave`, and those whose yield is `unknown` |
| `GET /warnings` | owner | Grades that are promised beyond their pile and the heaps' estimate |
| `PUT /rates` | owner | `labor_per_hour, disposal_per_kg, margin_percent` |
| `POST /grades`, `PATCH /grades/:id` | owner | `name, price_per_kg, metal`, which is `copper`, `aluminum` or `other`. A grade counts as if it had always been its present metal |
| `POST /kinds`, `PATCH /kinds/:id` | owner | `name, unsorted_price_per_kg?` |
| `POST /heaps` | clerk | `name, kind_id` |
| `PATCH /heaps/:id` | owner | `name?, kind_id?`. Corrects a mistake |
| `POST /accounts` | owner | `name, role` |
| `POST /accounts/:id/token`, or `DELETE` | owner | Replaces or ends the account's token. The admin's is only changed by `ADMIN_TOKEN` |
| `GET /grades`, `/kinds`, `/heaps`, `/heaps/:id`, `/jobs?heap_id=&to_heap_id=`, `/jobs/:id` | all | |
| `GET /purchases?heap_id=&is_over_ceiling=`, `/sales?status=`, `/deliveries?sale_id=` | clerk | |
| `GET /rates`, `/adjustments`, `/accounts` | owner | |

Filters are optional. A list has up to 100 `items`, apart from grades and kinds, which come whole.
Pass its `next` as `?after=` for more. Send an `Idempotency-Key` header with a write, so that a retry
isn't recorded twice. A refusal is JSON with an `error`, and often a `code`.

`/healthz` needs no token. It doesn't try the database, so it answers 200 even while that's down.

A kind's ceiling is what a kilogram brings in, less the margin's share of that. It brings in its
sorted value less labor and disposal, or its unsorted price if that's more or it has never been
sorted. The sorted value is that of its metal, plus what the weight that it passes on brings in as
its next kind. A kind with neither a job nor an unsorted price has no ceiling. A heap's gain is its
sorted value less its unsorted value.

## How the rules are checked
No proof sees what a SQL statement reads or writes. So it's only tested that a report is worked out
from all of the right rows, and that what's worked out is what gets saved. The proofs say that an
answer is right, and not that a request always gets one.

A kind's *sample* is the jobs that its yield is learned from, added up. Every profit and margin below
takes it that the scrap yields what its sample did, at today's prices and rates.

| Rule in NOTES.md | Proved | Checked by the database at every commit | Only tested |
|-|-|-|-|
| 1. A job balances | Its weights are accepted exactly when the input equals the outputs plus what's passed on plus the waste plus the stated difference, neither the first two together nor the waste outweighs the input, and rule 9 is met | Every job balances, and neither outweighs its input | That the job is saved as it was sent |
| 2. Metal is counted once | How jobs move weight, and how the stock report adds it up. See below | Every heap and pile equals the sum of its records | That a report reads the heaps and the piles at one moment |
| 3. Nothing leaves that wasn't there | A new weight is refused exactly when it would be less than nothing, or more than the limit | No heap or pile is negative | That every change goes through this check, with the right heap or pile |
| 4. Sorting has to pay | The advice's figures, lists and order. See below | | Reading the heaps, the prices and the rates, and the order of two heaps that tie |
| 5. A ceiling leaves the margin | It's the highest price that does, by that kind's own sample and unsorted price, and what its later stages bring in. Paying it makes no loss if the scrap yields what it has before, and is sold unsorted where that brings in more. A kind with no sample has the highest price that leaves the margin on its unsorted price, and none exactly when that's 0 | | Reading the prices and the rates, and marking a purchase that's above it |
| 6. Shortages are warned of | Which grades, by how much, and the first sale at risk. See below | | Finding the open sales and what each is owed, and the warning in a new sale's reply |
| 7. Only the owner sets prices, promises and corrects | A job takes another's place, and a closed sale gets a delivery, only if the caller was let in as an owner | | Who is let in as an owner, and all the rest |
| 8. A yield rests on 1,000 kg | Jobs are taken in the order that they're read, until there are 20 and they come to 1,000 kg, or the reading ends. None is taken after that | | That the reading gives all of a kind's jobs, newest first and once each, without the voided ones |
| 9. A difference is at most 5% | No request to add a job succeeds with more | No job is added with more | The refusal's code and message, and that an older job with more can be voided |
| 10. No kind leads back to itself | A job moves no weight if the links that were read have a chain, of any length, from a kind that it passes to back to its own. A change of a heap's kind fails if the links that are read after it have a chain from the new kind back to itself | No job is added, and no heap's kind is changed, that makes a loop | Reading the links and the heaps' kinds, jobs and corrections that race, that a correction can make no other loop, and that nothing else is refused |
| 11. Every stage is paid for | What a passed-on kilogram is worth. See below | | Reading the prices and the rates |
| 12. A correction moves no weight | Its only write is one save of that heap, with the weight that it was read with | Every heap and pile equals the sum of its records | That the records read the same afterwards, and that a refused correction is rolled back |
| 13. A job teaches its heap's present kind | | | All of it. A job has no kind of its own, and nothing that's learned is stored |
| 14. An ended token saves nothing | | | All of it, on every route that writes, and with two copies racing |
| 15. A mended job keeps its place | | A job's place is never later than the job that it names | That it's that job's place, and that yields go by it |
| 16. Extra on one sale is no help to another | A load fits its sale exactly when it takes `delivered_kg` to at most 5% over the sale's weight, and the sale is open or the owner records it. The whole load then comes off that sale's pile, and counts toward that sale alone, once | Every sale's `delivered_kg` is the sum of its own deliveries, and at most 5% over its weight | A sale's status, that only open sales count in the warnings, and the weight in a refusal's message |

Rules 2, 4, 5, 6 and 11 rest on a kind's sample. Adding up its jobs is only tested. Each time that a
sample is read, it's checked that its metal and what it passed on don't outweigh its input. It's
proved that no stage is skipped: if a sample passed weight to a kind, that kind's sample is looked up.

**Proved of rule 2:**
- A job adds to no pile until it has taken its whole input off its heap. It adds each output once,
  to that grade's pile, and what it passes on once, to that heap. Together they weigh no more than
  the input.
- Voiding a job succeeds only if it hadn't been voided, its input has gone back to its heap, every
  output has come off its pile, and all that it passed on has come off those heaps. An adjustment
  never changes both a heap and a pile.
- A kind's total of each grade is what its jobs got out, plus the estimate of what they passed on to
  each kind. The unestimated weight is carried along in the same way. Together they never outweigh
  the jobs' input, however the chains branch and rejoin.
- A heap's estimate gives each grade its share of the sample's input, rounded down to the gram.
- In the stock report, a grade shows its own pile, and apart from that the sum of its estimates over
  the heaps. Copper's and aluminum's totals are the sums of their grades.
- All the estimates, with the unestimated weight, never come to more than the heaps weigh. This
  takes it that no two grades have one id.

The compiler lets only jobs, purchases, deliveries, adjustments and their voids call the two functions
that change a heap's or a pile's weight. The rest is left to the database and the tests: that a
purchase, an adjustment or a voided delivery moves the right weight, that nothing else writes a weight,
and that a refused request is rolled back.

**Proved of rule 4:**
- Each heap is appraised by its own kind's sample and unsorted price, and what its later stages bring
  in. It's in `sort` only if the gain exceeds labor and disposal, both exactly and as shown.
- Its sorted value is rounded down to the cent, and its unsorted value and costs up. So the profit
  is never too high, and this rounding takes less than four cents off it. What's passed on has been
  rounded down already (rule 11), so a large heap that barely pays can still be in `leave`.
- Each heap that isn't empty is in just one list, and is `unknown` exactly when its kind has no
  sample. `sort` and `leave` have the most profitable first.

**Proved of rule 6:**
- A grade is in the warnings exactly when more is promised than its pile and its estimate, and the
  shortage is the exact difference.
- `first_at_risk` is the sale at which the metal runs out, going by due date and then by age.

**Proved of rule 11:**
- Ceilings and advice count a passed-on kilogram at the better of its kind's unsorted price and what
  sorting it leaves after that stage's labor and disposal, rounded down to four places. That holds
  at every stage of a chain, and no margin is taken there.
- Say that a load is bought at the ceiling, and all that its first stage passes on is sorted in a
  second, just as in the two kinds' samples. The yard can then get back what it paid, and the cost of
  the work so far: by selling the load unsorted, after the first stage or after the second. Anything
  that the second stage passes on is counted as above, so it may have to be sorted too.

A purchase's amount is also proved to be rounded to the nearest cent. So one that's made at the
ceiling can cost up to half a cent more than the margin allows.

Each function that moves weight is proved to change its heaps, its piles and its sale in one order,
so that two can't deadlock over those. The other locks that Postgres takes are outside that proof.

**The tests:**
- src/books.tests compares the stock, yields, ceilings, advice, warnings and sales with a plain model,
  to the last digit. It runs generated lists of actions, generated runs of light and heavy jobs that
  may take each other's places, two seasons of 250 steps, two of 200 that pass scrap from heap to
  heap, two of 160 in which every other step corrects a heap, one of 80 that corrects grades, and two
  of 150 that deliver loads around each limit.
- src/access.tests finds the routes by itself. It has clerks and hands try each write, checks that a
  hand can't tell the rates, the prices paid or the promises, and searches for a request that gets a
  500. A clerk can work out the rates from the ceilings and the yields.
- src/accounts.tests ends or replaces a token in the middle of a request to each route that writes.
- src/naming.tests draws adds and renames, and races requests for one name.
- src/database.tests writes to the database directly, to see that its rules refuse bad books.
- Retries and races are only tested. The scripts in test/ run the built server as two racing copies,
  while tokens are ended, at its quotas with 100,000 open sales, with 50,000 jobs on record, and with
  200 kinds in chains. The last four need `psql`.

The database's checks add up the history of each heap and pile that a write touches. With 300,000
purchases and 50,000 jobs of eight grades each on record, a purchase took 0.03 s, a report 0.1 s and
a job 0.5 to 1 s. Jobs that share a grade take turns.

Light jobs make for longer samples. With 200 kinds, a report took 0.3 s when every job was 10 kg,
and up to 2 s when every kind's sample had 1,000 jobs of 1 kg.

With 200 kinds in one chain, a report took 0.1 s. With 10,000 heaps, 200 grades and each kind
passing to every later one, it took up to 0.8 s. A purchase reads all the later stages of its kind,
so at the head of such a chain it takes about as long as a report. It can then take several seconds
if jobs are being saved without a pause.

A job that passes weight on reads every earlier transfer, to look for a loop, and such jobs take
turns. One took 0.1 to 0.2 s with 50,000 transfers on record, and up to 2 s with a million. With a
million, some got 503 when eight callers sent jobs and purchases without a pause.

Changing a heap's kind reads every transfer too. It took 0.3 s with 50,000 on record, and 1 s with a
million. While eight callers sent jobs and purchases without a pause it took up to 23 s, and with a
million it could get 503. Renaming a heap reads none.
