# Scrap Sorted Into Grades

An HTTP service on Postgres for a scrap yard. The clerk records purchases onto unsorted heaps, and
yard hands record the jobs that sort those into piles of graded metal. From the jobs it learns what
each kind of scrap yields. It then estimates the copper and aluminum in the heaps, sets the most the
yard can pay, says which heaps repay sorting, and warns of sales that the yard can't fill.

NOTES.md has the open questions, the rules and the limits.

## Running it
Build it with `stet release`. It needs Postgres 14 or later, and creates its own tables.

    export DATABASE_URL=postgres://yard:secret@localhost/yard
    export ADMIN_TOKEN=$(openssl rand -hex 16)    # the first owner's token
    out/main &                                    # HOST and PORT default to 127.0.0.1 and 8080

This sets up a yard, buys a tonne of motors, sorts 100 kg of them, and asks for the reports.

    yard() { curl -s -H "Authorization: Bearer $ADMIN_TOKEN" "127.0.0.1:8080$@"; echo; }
    yard /rates -X PUT --json '{"labor_per_hour":20,"disposal_per_kg":0.1,"margin_percent":10}'
    yard /grades --json '{"name":"Burnt copper","metal":"copper","price_per_kg":8}'
    yard /grades --json '{"name":"Cast aluminum","metal":"aluminum","price_per_kg":1.5}'
    yard /kinds --json '{"name":"Motors","unsorted_price_per_kg":0.5}'
    yard /heaps --json '{"name":"Bay 1","kind_id":1}'
    yard /purchases --json '{"heap_id":1,"seller":"Sam","kg":1000,"price_per_kg":0.45}'
    yard /jobs --json '{"heap_id":1,"hours":2,"input_kg":100,"waste_kg":79,
      "outputs":[{"grade_id":1,"kg":12},{"grade_id":2,"kg":8}],
      "difference_kg":1,"difference_reason":"oil drained off"}'
    yard /sales --json '{"grade_id":1,"buyer":"Mill","kg":150,"due_on":"2027-04-01"}'
    yard /stock       # 12 kg of copper in the pile, and 108 kg in the heap
    yard /ceilings    # pay at most 0.5409 a kg for motors
    yard /advice      # sort Bay 1, for a profit of 90.90
    yard /warnings    # the copper is 30 kg short

## Routes
An account is a `hand`, a `clerk` or an `owner`, and signs in with a bearer token. An owner may call
every route. A field with a `?` may be left out.

| Route | Who | Body, or what it shows |
|-|-|-|
| `POST /purchases` | clerk | `heap_id, seller, kg, price_per_kg` |
| `POST /jobs` | hand | `heap_id, hours, input_kg, outputs: [{grade_id, kg}], waste_kg, difference_kg?, difference_reason?` |
| `POST /sales` | owner | `grade_id, buyer, kg, due_on`. The reply has any warning for that grade |
| `POST /sales/:id/cancel` | owner | Drops what's still owed |
| `POST /deliveries` | clerk | `sale_id, kg` |
| `POST /purchases/:id/void`, and the same for jobs and deliveries | owner | Undoes a mistake, and keeps its record |
| `POST /adjustments` | owner | `heap_id` or `grade_id`, `change_kg, reason`. For opening stock, a stocktake or a heap sold unsorted |
| `GET /stock` | all | Metal in the piles, and estimated in the heaps |
| `GET /kinds/:id/yield` | all | What a kind has yielded, and the hours that it took |
| `GET /ceilings` | clerk | The most to pay for each kind |
| `GET /advice` | owner | Heaps to `sort` and to `leave`, and those whose yield is `unknown` |
| `GET /warnings` | owner | Grades that are promised beyond their pile and the heaps' estimate |
| `PUT /rates` | owner | `labor_per_hour, disposal_per_kg, margin_percent` |
| `POST /grades`, `PATCH /grades/:id` | owner | `name, price_per_kg`, and when it's new, `metal`: `copper`, `aluminum` or `other` |
| `POST /kinds`, `PATCH /kinds/:id` | owner | `name, unsorted_price_per_kg?` |
| `POST /heaps` | clerk | `name, kind_id` |
| `POST /accounts` | owner | `name, role` |
| `POST /accounts/:id/token`, or `DELETE` | owner | Replaces or ends the account's token |
| `GET /grades`, `/kinds`, `/heaps`, `/heaps/:id`, `/jobs?heap_id=`, `/jobs/:id` | all | |
| `GET /purchases?heap_id=&is_over_ceiling=`, `/sales?status=`, `/deliveries?sale_id=` | clerk | |
| `GET /rates`, `/adjustments`, `/accounts` | owner | |

Filters are optional. A list has up to 100 `items`, apart from grades and kinds, which come whole.
Pass its `next` as `?after=` for more. Send an `Idempotency-Key` header with a write, so that a retry
isn't recorded twice. A refusal is JSON with an `error`, and often a `code`. `/healthz` needs no token.

A kind's ceiling is what a kilogram brings in, less the margin's share of that. It brings in its
metal less labor and disposal, or its unsorted price if that's more. A heap's gain is its sorted
value less its unsorted value.

## How the rules are checked
**Proved,** for every call that returns:
- A job's weights are accepted exactly when the input equals the outputs plus the waste plus the
  stated difference, and neither the metal nor the waste outweighs the input.
- A change to a heap's or a pile's weight is refused exactly when it would leave less than nothing,
  or more than the limit.
- A heap's estimate gives each grade its share of the past jobs' input, rounded down to the gram. The
  estimates never add up to more than the heap weighs.
- Sorting is recommended only when the gain exceeds labor and disposal, both exactly and as shown.
  The profit that's shown is never too high, and is less than four cents too low.
- A ceiling is the highest price that leaves the margin, and paying it makes no loss if the scrap
  yields what it has before.
- A grade gets a warning exactly when more is promised than its pile and its estimate, and the
  shortage is the exact difference.

**Checked by the database at every commit,** whichever route or program writes:
- Every job balances.
- Every heap and pile equals the sum of its records, and isn't negative. So a job's outputs can't be
  in the piles while its input is still in the heap.

**Only tested:** all that feeds the proved calculations or reports their answers. That's finding and
adding up a kind's jobs, totaling estimates over the heaps, finding the open sales and the first at
risk, and how an appraisal's profit divides into values and costs. Who may call each route, retries
and races are only tested too. The weights, ceilings, advice and warnings are compared with a plain
model, and the scripts in test/ run the built server at its quotas and as two racing copies.

The database's checks add up the history of each heap and pile that a write touches. With 300,000
purchases and 50,000 jobs on record, a purchase took 0.03 s and a job 0.25 s.
