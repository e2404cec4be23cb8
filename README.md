# Scrap Sorted Into Grades

This is an HTTP service that keeps a scrap yard's books in Postgres. The yard buys old motors, cable
and radiators by weight, takes them apart, and sells the metal. From the sorting that's recorded, the
service learns what the scrap really yields. It then estimates the copper and aluminum that are still
unsorted, sets the most that the yard can pay, says which heaps repay sorting, and warns when more
has been promised than the yard can recover.

- A **kind** is a type of mixed scrap, such as motors. Yields are learned for each kind.
- A **heap** holds unsorted scrap of one kind. The clerk records each purchase onto a heap.
- A **grade** is a sorted metal that sells at one price, such as burnt copper.
- A **pile** holds the finished metal of one grade. Deliveries to buyers come off it.
- A **job** takes scrap off a heap and sorts it into piles and waste. It may also pass half-stripped
  scrap on to another heap. Yard hands record the jobs.
- A **ceiling** is the most that the yard can pay for a kilogram of a kind, and still keep its margin.

NOTES.md has the exact rules and limits.

## Trying it
You need Stet, Postgres 14 or later, curl 7.82 or later, and openssl. Paste these blocks into one
bash shell, in this folder. The first starts the server, and waits for it. The first build can take
a few minutes. Unless `DATABASE_URL` is set, Stet also starts a development database, and yard.log
names its folder. The example needs an empty yard, so remove that folder before you run it a second
time.

    export ADMIN_TOKEN=$(openssl rand -hex 16)
    stet run > yard.log 2>&1 &
    server=$!
    curl -s --retry 600 --retry-delay 1 --retry-connrefused 127.0.0.1:8080/healthz; echo

`ADMIN_TOKEN` signs in as the first owner, who adds a clerk and a hand, and gives each a token.

    call() { curl -s -w '\n' -H "Authorization: Bearer $1" "127.0.0.1:8080$2" "${@:3}"; }
    owner() { call "$ADMIN_TOKEN" "$@"; }
    clerk() { call "$clerk_token" "$@"; }
    hand() { call "$hand_token" "$@"; }

    owner /accounts --json '{"name":"Cleo","role":"clerk"}'
    owner /accounts --json '{"name":"Hal","role":"hand"}'
    clerk_token=$(owner /accounts/2/token -X POST | cut -d '"' -f 4)
    hand_token=$(owner /accounts/3/token -X POST | cut -d '"' -f 4)

The owner sets the prices, and the clerk buys ten tonnes of motors. The hand strips a tonne of them,
and then sorts 200 kg of the stators that came out. Last, the owner promises some copper, and reads
the reports.

    owner /rates -X PUT --json '{"labor_per_hour":20,"disposal_per_kg":0.1,"margin_percent":10}'
    owner /grades --json '{"name":"Burnt copper","metal":"copper","price_per_kg":8}'
    owner /grades --json '{"name":"Cast aluminum","metal":"aluminum","price_per_kg":1.5}'
    owner /kinds --json '{"name":"Motors","unsorted_price_per_kg":0.5}'
    owner /kinds --json '{"name":"Stators","unsorted_price_per_kg":0.8}'

    clerk /heaps --json '{"name":"Bay 1","kind_id":1}'
    clerk /heaps --json '{"name":"Bay 2","kind_id":2}'
    clerk /purchases --json '{"heap_id":1,"seller":"Sam","kg":10000,"price_per_kg":0.45}'

    hand /jobs --json '{"heap_id":1,"hours":5,"input_kg":1000,"waste_kg":380,
      "outputs":[{"grade_id":1,"kg":20},{"grade_id":2,"kg":100}],
      "to_heaps":[{"heap_id":2,"kg":500}]}'
    hand /jobs --json '{"heap_id":2,"hours":4,"input_kg":200,"waste_kg":150,
      "outputs":[{"grade_id":1,"kg":50}]}'

    owner /sales --json '{"grade_id":1,"buyer":"Mill","kg":1500,"due_on":"2027-04-01"}'
    owner /stock
    owner /ceilings
    owner /advice
    owner /warnings

The stock shows 70 kg of copper in the pile, and estimates 1,305 kg in the motors and 75 kg in the
stators. The ceilings are 0.8410 for motors and 1.3725 for stators. The advice is to sort Bay 1 for a
profit of 3,910.50, and then Bay 2 for 217.50. The warning is that the copper is 50 kg short. The
examples below go on from here. When you've finished, stop the server with `kill $server`.

For a real yard, build out/main with `stet release`, and run it with an `ADMIN_TOKEN` of 16 bytes or
more and a `DATABASE_URL` such as `postgres://yard:secret@localhost/yard`. It creates its own tables,
and listens on `HOST` and `PORT`, which default to 127.0.0.1 and 8080.

## Recording a job
Weigh in the whole load as `input_kg`, even if you only strip part of the metal from it. If you weigh
in only the 20 kg of copper that you took from a tonne of motors, the service learns that motors are
pure copper.

List whatever still has to be sorted in `to_heaps`. **Passed-on scrap needs a kind of its own,** which
the owner can add. Stripped carcasses on a heap of transformers are taken to be as rich as
transformers.

List as waste whatever the yard pays to be rid of. If you pass it to a heap instead, the ceiling
leaves out its disposal. Any weight that's still not accounted for is the job's `difference_kg`,
which needs a `difference_reason`.

**One small first job can set a ceiling, and silence a warning.** A kind's only job is trusted however
light it was, so make it a fair sample. `/ceilings` shows how much sorting each price rests on.

## Putting mistakes right
To mend a job, the owner voids it, and enters the right one with `in_place_of`. Say that job 2 took
5 hours, and not 4:

    owner /jobs/2/void -X POST
    owner /jobs --json '{"in_place_of":2,"heap_id":2,"hours":5,"input_kg":200,"waste_kg":150,
      "outputs":[{"grade_id":1,"kg":50}]}'

Yields then take the new job to be as old as job 2. Without `in_place_of` it would count as the
newest, and could move the ceiling and the warnings. `in_place_of` voids nothing, so both jobs count
until the wrong one is voided. If a void is refused because its weight has moved on, enter the right
record first.

If a heap was entered as the wrong kind, the owner can correct it. Say that Bay 2 holds windings:

    owner /kinds --json '{"name":"Windings"}'
    owner /heaps/2 -X PATCH --json '{"kind_id":3}'

The heap then counts as if it had always been of that kind, and so do its jobs and what was passed
to it. So a bay that's reused for other scrap needs a new heap. **Renaming the emptied heap frees its
name** for the new one.

When someone leaves, end their token. **Ending an owner's token doesn't end the tokens that they had
issued to others,** so replace those too.

## Routes
An account is a `hand`, a `clerk` or an `owner`, and signs in with a bearer token. An owner may call
every route. A field with a `?` may be left out.

| Route | Who | Body, or what it shows |
|-|-|-|
| `POST /purchases` | clerk | `heap_id, seller, kg, price_per_kg` |
| `POST /jobs` | hand | `heap_id, hours, input_kg, outputs: [{grade_id, kg}], to_heaps?: [{heap_id, kg}], waste_kg, difference_kg?, difference_reason?`, and from an owner `in_place_of?` |
| `POST /sales` | owner | `grade_id, buyer, kg, due_on`. The reply has any warning for that grade |
| `POST /sales/:id/cancel` | owner | Drops what's still owed |
| `POST /deliveries` | clerk | `sale_id, kg` |
| `POST /purchases/:id/void`, and the same for jobs and deliveries | owner | Undoes a mistake, and keeps its record |
| `POST /adjustments` | owner | `heap_id` or `grade_id`, `change_kg, reason`. For opening stock, a stocktake or a heap sold unsorted |
| `GET /stock` | all | Metal in the piles, and estimated in the heaps through every stage |
| `GET /kinds/:id/yield` | all | What a kind's own jobs have yielded and passed on to other kinds, and the hours that they took |
| `GET /ceilings` | clerk | The most to pay for each kind |
| `GET /advice` | owner | Heaps to `sort` and to `leave`, and those whose yield is `unknown` |
| `GET /warnings` | owner | Grades that are promised beyond their pile and the heaps' estimate |
| `PUT /rates` | owner | `labor_per_hour, disposal_per_kg, margin_percent` |
| `POST /grades`, `PATCH /grades/:id` | owner | `name, price_per_kg, metal`, which is `copper`, `aluminum` or `other`. A grade counts as if it had always been its present metal |
| `POST /kinds`, `PATCH /kinds/:id` | owner | `name, unsorted_price_per_kg?` |
| `POST /heaps` | clerk | `name, kind_id` |
| `PATCH /heaps/:id` | owner | `name?, kind_id?`. Corrects a mistake |
| `POST /accounts` | owner | `name, role` |
| `POST /accounts/:id/token`, or `DELETE` | owner | Replaces or ends the account's token |
| `GET /grades`, `/kinds`, `/heaps`, `/heaps/:id`, `/jobs?heap_id=&to_heap_id=`, `/jobs/:id` | all | |
| `GET /purchases?heap_id=&is_over_ceiling=`, `/sales?status=`, `/deliveries?sale_id=` | clerk | |
| `GET /rates`, `/adjustments`, `/accounts` | owner | |

Filters are optional. A list has up to 100 `items`, or fewer with `?limit=`, apart from grades and
kinds, which come whole. Pass its `next` as `?after=` for more. Send an `Idempotency-Key` header with
a write, so that a retry from the same account isn't recorded twice. A refusal is JSON with an
`error`, and often a `code`. `/healthz` needs no token, and answers 200 even while the database is down.

Writes slow down as the history grows, and a job took up to a second with 50,000 on record. A job that
passes weight on, or a change of a heap's kind, reads all that was ever passed on. In a very large and
busy yard, those can get 503.

## What is proved, and what is only tested
`stet prove` checks the proofs, and `stet test --scripts` runs the tests. No proof sees what a SQL
statement reads or writes, or says that a request always gets an answer. So these are proved of the
rows that were read, and every figure takes it that scrap will yield what it has before.

- A job's weights pass their checks exactly when they balance, the difference is at most 5%, and
  neither the waste nor what stays in the yard outweighs the input.
- A job takes its input off its heap, and adds each output and each passed-on weight, just once. Its
  void does the reverse. The check on a new weight refuses any that's less than nothing.
- A job moves no weight if it would make a kind lead back to itself. A heap isn't given a new kind
  that would then lead back to itself, and a correction leaves its weight as it was.
- A yield takes jobs in the order that they're read, until it has 20 and 1,000 kg, or there are no more.
- The stock report keeps the piles apart from the estimates. Those look through every stage, and never
  come to more than the heaps weigh, given that each grade has its own id.
- A ceiling is the highest price that leaves the margin, and a heap is only recommended if its gain
  exceeds its labor and disposal. Both allow for the costs of every later stage that they count on.
- A grade is warned of exactly when more is promised than its pile and its estimate. The warning has
  the exact shortage, and the first sale at risk.
- A delivery comes off its own sale's pile, counts toward that sale alone, and never takes it more
  than 5% over.

The database itself checks, at every commit, that jobs balance, that each heap, pile and sale equals
the sum of its records, that none is negative, and that no job or correction makes a loop. The top of
src/database.stet lists its rules.

The rest is only tested. That includes reading the right rows and saving the results, finding a kind's
jobs and adding them up, who may do what, ending a token, the order of refusals, retries and races.
src/books.tests and src/books/ compare the reports with a plain model, to the last digit. The scripts
in test/ race two copies of the built server, and fill it to its limits. They need Python and `psql`.
