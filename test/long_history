#!/usr/bin/env python3
"""Puts 50,000 jobs on record, and sees that a report doesn't read them all.

It counts the rows that Postgres reads, since a time would depend on the machine.
"""
import os
import subprocess
import sys
import time

sys.dont_write_bytecode = True
import yard

KINDS, HEAPS, JOBS = 200, 400, 50_000


def psql(statements):
    command = ["psql", os.environ["DATABASE_URL"], "-qAt", "-v", "ON_ERROR_STOP=1"]
    return subprocess.run(command, input=statements, text=True, check=True, stdout=subprocess.PIPE).stdout


def load(heap_of_job):
    """Replaces the records. `heap_of_job` is SQL that gives the nth job's heap."""
    # The rules would add up the history again for each row. They check the weights at the end.
    psql(f"""
        begin;
        alter table job disable trigger user;
        alter table output disable trigger user;
        delete from output;
        delete from job;
        insert into job (id, heap_id, hours, input_kg, waste_kg, difference_kg, recorded_by)
        select n, {heap_of_job}, 1, 10, 6, 0, 1 from generate_series(1, {JOBS}) n;
        insert into output (job_id, grade_id, kg) select id, 1, 4 from job;
        alter table job enable trigger user;
        alter table output enable trigger user;
        update heap set kg = 1000000 - 10 * (select count(*) from job where heap_id = heap.id);
        update grade set pile_kg = 4 * {JOBS};
        commit;
        vacuum analyze heap, job, output;
        """)


def rows_read():
    """A connection has reported all that it read once it has ended, so this waits for that."""
    others = """select count(*) from pg_stat_activity
        where datname = current_database() and backend_type = 'client backend' and pid <> pg_backend_pid()"""
    while int(psql(others)):
        time.sleep(0.1)
    return int(psql("""select sum(seq_tup_read + idx_tup_fetch) from pg_stat_user_tables
        where relname in ('job', 'output')"""))


def check(method, path, body=None):
    before = rows_read()
    with yard.server() as owner:
        reply = owner.must(method, path, body)
    read = rows_read() - before
    print(f"{method} {path}: {read} rows", flush=True)
    assert 0 < read < JOBS
    return reply


with yard.server() as owner:
    owner.must("PUT", "/rates", dict(labor_per_hour=2, disposal_per_kg=0, margin_percent=0))
    owner.add("/grades", name="Bright", metal="copper", price_per_kg=8)
    kinds = [owner.add("/kinds", name=f"Kind {n}") for n in range(KINDS)]
    for n in range(HEAPS):
        heap = owner.add("/heaps", name=f"Bay {n}", kind_id=kinds[n % KINDS])
        owner.add("/adjustments", heap_id=heap, change_kg=1_000_000, reason="opening stock")

# Every kind was sorted long ago, and only ten have been since.
load("case when n <= 2000 then 1 + n % 200 else 1 + n % 10 end")
assert [kind["ceiling_per_kg"] for kind in check("GET", "/ceilings")["items"]] == [3] * KINDS
