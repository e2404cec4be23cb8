#!/usr/bin/env python3
"""Puts 50,000 jobs on record, and sees that no report reads them all, however they're spread.

It counts the rows that Postgres reads, since a time would depend on the machine.
"""
import os
import subprocess
import sys
import time

sys.dont_write_bytecode = True
import yard

KINDS, HEAPS, JOBS = 200, 400, 50_000

# SQL that gives the nth job's heap. Postgres picks its plans by how the jobs are spread.
HISTORIES = {
    "ten kinds have taken over": "case when n <= 4000 then 1 + n % 200 else 1 + n % 10 end",
    "only three heaps were ever sorted": "1 + n % 3",
    "each heap had its season": f"1 + (n - 1) * {HEAPS} / {JOBS}",
    "the heaps take turns": f"1 + n % {HEAPS}",
}


def psql(statements):
    command = ["psql", os.environ["DATABASE_URL"], "-qAt", "-v", "ON_ERROR_STOP=1"]
    return subprocess.run(command, input=statements, text=True, check=True, stdout=subprocess.PIPE).stdout


def load(heap_of_job):
    # The rules would add up the history again for each row. They check the weights at the end.
    psql(f"""
        begin;
        alter table job disable trigger user;
        alter table output disable trigger user;
        delete from output;
        delete from job;
        insert into job (id, heap_id, hours, input_kg, waste_kg, difference_kg, recorded_by)
        select n, {heap_of_job}, 1, 10, 6, 0, 1 from generate_series(1, {JOBS}) n;
        insert into output (job_id, grade_id, kg) select id, 1, 4 from job;
        alter table job enable trigger user;
        alter table output enable trigger user;
        update heap set kg = 1000000 - 10 * (select count(*) from job where heap_id = heap.id);
        update grade set pile_kg = 4 * {JOBS};
        commit;
        vacuum analyze heap, job, output;
        """)


def rows_read():
    """A connection has reported all that it read once it has ended, so this waits for that."""
    others = """select count(*) from pg_stat_activity
        where datname = current_database() and backend_type = 'client backend' and pid <> pg_backend_pid()"""
    while int(psql(others)):
        time.sleep(0.1)
    return int(psql("""select sum(seq_tup_read + idx_tup_fetch) from pg_stat_user_tables
        where relname in ('job', 'output')"""))


def check(method, path, body=None):
    before = rows_read()
    with yard.server() as owner:
        reply = owner.must(method, path, body)
    read = rows_read() - before
    print(f"{method} {path}: {read} rows", flush=True)
    assert 0 < read < JOBS
    return reply


with yard.server() as owner:
    owner.must("PUT", "/rates", dict(labor_per_hour=2, disposal_per_kg=0, margin_percent=0))
    owner.add("/grades", name="Bright", metal="copper", price_per_kg=8)
    kinds = [owner.add("/kinds", name=f"Kind {n}") for n in range(KINDS)]
    for n in range(HEAPS):
        heap = owner.add("/heaps", name=f"Bay {n}", kind_id=kinds[n % KINDS])
        owner.add("/adjustments", heap_id=heap, change_kg=1_000_000, reason="opening stock")

for history, heap_of_job in HISTORIES.items():
    print(f"Where {history}:", flush=True)
    load(heap_of_job)
    sorted_kinds = {int(kind) for kind in psql("select distinct kind_id from job join heap on heap.id = heap_id").split()}
    ceilings = [(kind["ceiling_per_kg"], kind["sorted_kg"]) for kind in check("GET", "/ceilings")["items"]]
    assert ceilings == [(3, 200) if kind in sorted_kinds else (None, 0) for kind in kinds]
    for report in ["/stock", "/advice", "/warnings", f"/kinds/{kinds[2]}/yield"]:
        check("GET", report)
    check("POST", "/sales", dict(grade_id=1, buyer="Mill", kg=1, due_on="2027-04-01"))
