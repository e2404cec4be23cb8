#!/usr/bin/env python3
"""Puts 50,000 jobs on record, and sees that no report reads them all, however they're spread.

It counts the rows that Postgres reads, since a time would depend on the machine.
"""
import sys
import time

sys.dont_write_bytecode = True
import yard

KINDS, HEAPS, JOBS = 200, 400, 50_000

# SQL that gives the nth job's heap. Postgres picks its plans by how the jobs are spread.
HISTORIES = {
    "ten kinds have taken over": "case when n <= 4000 then 1 + n % 200 else 1 + n % 10 end",
    "only three heaps were ever sorted": "1 + n % 3",
    "each heap had its season": f"1 + (n - 1) * {HEAPS} / {JOBS}",
    "the heaps take turns": f"1 + n % {HEAPS}",
}

# These are 1 kg each, so a sample has 1,000 of them. One kind has SPARE_HEAPS more heaps for them.
SPARE_HEAPS = 60
TRIALS = {
    "one heap has all the trials": f"{HEAPS} + 1",
    "the trials are spread evenly": f"{HEAPS} + 1 + n % {SPARE_HEAPS}",
    "half of the trials are on one heap": f"{HEAPS} + 1 + n % 2 * (n / 2 % {SPARE_HEAPS})",
}


def load(heap_of_job, kg=10, hours="1"):
    # The rules would add up the history again for each row. They check the weights at the end.
    yard.psql(f"""
        begin;
        alter table job disable trigger user;
        alter table output disable trigger user;
        delete from output;
        delete from job;
        insert into job (id, heap_id, hours, input_kg, waste_kg, difference_kg, recorded_by)
        select n, {heap_of_job}, {hours}, {kg}, 0.6 * {kg}, 0, 1 from generate_series(1, {JOBS}) n;
        insert into output (job_id, grade_id, kg) select id, 1, 0.4 * {kg} from job;
        alter table job enable trigger user;
        alter table output enable trigger user;
        update heap set kg = 1000000 - {kg} * (select count(*) from job where heap_id = heap.id);
        update grade set pile_kg = 0.4 * {kg} * {JOBS};
        commit;
        vacuum analyze heap, job, output;
        """)


def rows_read():
    """A connection has reported all that it read once it has ended, so this waits for that."""
    others = """select count(*) from pg_stat_activity
        where datname = current_database() and backend_type = 'client backend' and pid <> pg_backend_pid()"""
    while int(yard.psql(others)):
        time.sleep(0.1)
    return int(yard.psql("""select sum(seq_tup_read + idx_tup_fetch) from pg_stat_user_tables
        where relname in ('job', 'output', 'transfer')"""))


def check(method, path, body=None):
    before = rows_read()
    with yard.server() as owner:
        reply = owner.must(method, path, body)
    read = rows_read() - before
    print(f"{method} {path}: {read} rows", flush=True)
    assert 0 < read < JOBS
    return reply


with yard.server() as owner:
    owner.must("PUT", "/rates", dict(labor_per_hour=2, disposal_per_kg=0, margin_percent=0))
    owner.add("/grades", name="Bright", metal="copper", price_per_kg=8)
    kinds = [owner.add("/kinds", name=f"Kind {n}") for n in range(KINDS)]
    for n in range(HEAPS + SPARE_HEAPS):
        heap = owner.add("/heaps", name=f"Bay {n}", kind_id=kinds[n % KINDS if n < HEAPS else 0])
        owner.add("/adjustments", heap_id=heap, change_kg=1_000_000, reason="opening stock")

for history, heap_of_job in HISTORIES.items():
    print(f"Where {history}:", flush=True)
    load(heap_of_job)
    totals = yard.psql("select kind_id, sum(input_kg)::int from job join heap on heap.id = heap_id group by kind_id")
    sorted_kg = dict(map(int, row.split("|")) for row in totals.split())
    ceilings = [(kind["ceiling_per_kg"], kind["sorted_kg"]) for kind in check("GET", "/ceilings")["items"]]
    assert ceilings == [(3, min(1000, sorted_kg[kind])) if kind in sorted_kg else (None, 0) for kind in kinds]
    for report in ["/stock", "/advice", "/warnings", f"/kinds/{kinds[2]}/yield"]:
        check("GET", report)
    check("POST", "/sales", dict(grade_id=1, buyer="Mill", kg=1, due_on="2027-04-01"))

for history, heap_of_job in TRIALS.items():
    print(f"Where {history}:", flush=True)
    load(heap_of_job, kg=1, hours="n / 100.0")  # Only the latest jobs add up to the most hours.
    learned = check("GET", f"/kinds/{kinds[0]}/yield")["learned"]
    assert (learned["jobs"], learned["input_kg"]) == (1000, 1000)
    assert learned["hours_per_tonne"] * 100 == sum(range(JOBS - 999, JOBS + 1))

# The heap that has half of those trials is corrected, and its new kind learns from the latest of them.
with yard.server() as owner:
    owner.must("PATCH", f"/heaps/{HEAPS + 1}", dict(kind_id=kinds[1]))
moved = [n for n in range(1, JOBS + 1) if n % 2 * (n // 2 % SPARE_HEAPS) == 0]
learned = check("GET", f"/kinds/{kinds[1]}/yield")["learned"]
assert (learned["jobs"], learned["hours_per_tonne"] * 100) == (1000, sum(moved[-1000:]))

# The later half of the jobs now stand in for the first ten, so the earlier half has the newest.
print("Where the latest jobs mend old ones:", flush=True)
load(TRIALS["half of the trials are on one heap"], kg=1, hours="n / 100.0")
yard.psql(f"""
    alter table job disable trigger user;
    update job set in_place_of = 1 + id % 10, taken_place = 1 + id % 10 where id > {JOBS // 2};
    alter table job enable trigger user;
    vacuum analyze job;
    """)
learned = check("GET", f"/kinds/{kinds[1]}/yield")["learned"]
assert learned["hours_per_tonne"] * 100 == sum([n for n in moved if n <= JOBS // 2][-1000:])

# Each job now passes half of its waste on to the next kind, so the kinds make one chain.
print("Where the jobs pass weight on:", flush=True)
load(f"1 + n % {KINDS - 1}", kg=100)
yard.psql("""
    begin;
    alter table job disable trigger user;
    alter table transfer disable trigger user;
    update job set waste_kg = 30;
    insert into transfer (job_id, heap_id, kg) select id, heap_id + 1, 30 from job;
    alter table job enable trigger user;
    alter table transfer enable trigger user;
    update heap set kg = kg + 30 * (select count(*) from transfer where heap_id = heap.id);
    commit;
    vacuum analyze heap, job, transfer;
    """)
for report in ["/stock", "/ceilings", "/advice", "/warnings", "/jobs?to_heap_id=2"]:
    check("GET", report)
bought = check("POST", "/purchases", dict(heap_id=1, seller="Sam", kg=1, price_per_kg=1))
assert bought["ceiling_per_kg"] * 10_000 == 45_428  # A kilogram brings in 3.18, and 0.3 kg of the next kind.
