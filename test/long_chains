#!/usr/bin/env python3
"""Chains 200 kinds, and compares the reports with the rules worked out here, to the last digit.

A report that followed each chain by itself would never finish on the second yard, which has 2^198.
"""
import collections
import sys

sys.dont_write_bytecode = True
import yard

KINDS = GRADES = 200
HEAPS_EACH = 50

# The first heap of each kind has its id. Weights are in grams, and prices in ten-thousandths.
HEAP, INPUT, WAGE, DISPOSAL = 9_000_000_000, 1_000_000_000, 20, 1000
GRADE_PRICES = {grade: 80_000 + grade for grade in range(1, GRADES + 1)}
KIND_PRICES = {kind: 30 * kind for kind in range(1, KINDS + 1)}

# Every chain runs through the kinds in this order, which isn't that of their ids. The last has no job.
ORDER = [1 + n * 77 % KINDS for n in range(KINDS)]

Job = collections.namedtuple("Job", "kind outputs passed")


def one_chain(at):
    return [Job(ORDER[at], {1 + at: 1_000_003}, {ORDER[at + 1]: 998_000_001})]


def every_chain(at):
    later = ORDER[at + 1:]
    groups = [later[first:first + 20] for first in range(0, len(later), 20)]
    outputs = {grade: 1000 + grade for grade in GRADE_PRICES}
    return [Job(ORDER[at], {} if n else outputs, {kind: 999_000_007 // len(group) for kind in group})
            for n, group in enumerate(groups)]


def waste(job):
    return INPUT - sum(job.outputs.values()) - sum(job.passed.values())


def load(jobs):
    def rows(values):
        return ",".join(f"({job}, {other}, {grams} / 1000.0)" for job, other, grams in values)

    numbered = list(enumerate(jobs, 1_000_000))
    tables = ["job", "output", "transfer"]

    # The rules would read the history again for each row. An adjustment brings each heap to HEAP.
    yard.psql(f"""
        begin;
        {"".join(f"alter table {table} disable trigger user;" for table in tables)}
        delete from transfer; delete from output; delete from job; delete from adjustment;
        insert into job (id, heap_id, waste_kg, hours, input_kg, difference_kg, recorded_by)
        select *, 1, {INPUT // 1000}, 0, 1 from (values {rows((n, job.kind, waste(job)) for n, job in numbered)}) job;
        insert into output values {rows((n, *each) for n, job in numbered for each in job.outputs.items())};
        insert into transfer values {rows((n, *each) for n, job in numbered for each in job.passed.items())};
        {"".join(f"alter table {table} enable trigger user;" for table in tables)}
        delete from purchase;
        insert into adjustment (heap_id, change_kg, reason, recorded_by)
        select heap_id, sum(kg) / 4, 'opening stock', 1 from (
          select id as heap_id, {HEAP // 1000} as kg from heap
          union all select heap_id, input_kg from job) moved, generate_series(1, 4) part
        group by heap_id, part;
        insert into adjustment (heap_id, change_kg, reason, recorded_by)
        select heap_id, -kg, 'sold', 1 from transfer;
        update heap set kg = {HEAP // 1000};
        update grade set pile_kg = (select coalesce(sum(kg), 0) from output where grade_id = grade.id);
        commit;
        vacuum analyze heap, job, output, transfer, adjustment;
        """)


def work_out(jobs):
    """Returns each kind's ceiling, and the grams by grade in its heap. None is for the unestimated."""
    totals, worths, ceilings = {}, {}, {}

    def estimate(kind, grams):
        if kind not in totals:
            return {None: grams}
        sorted_grams, by_grade = totals[kind]
        return {grade: grams * part // sorted_grams for grade, part in by_grade.items()}

    for kind in reversed(ORDER):
        own = [job for job in jobs if job.kind == kind]
        sorted_grams = INPUT * len(own)
        by_grade, passed = collections.Counter(), collections.Counter()
        for job in own:
            by_grade.update(job.outputs)
            passed.update(job.passed)

        earned = sum(grams * GRADE_PRICES[grade] for grade, grams in by_grade.items())
        earned += sum(grams * worths[later] for later, grams in passed.items())
        earned -= sum(WAGE * 10**7 + waste(job) * DISPOSAL for job in own)
        worths[kind] = max(KIND_PRICES[kind], earned // sorted_grams if own else 0)
        ceilings[kind] = max(KIND_PRICES[kind] * 9 // 10, earned * 9 // (10 * sorted_grams) if own else 0)

        for later, grams in passed.items():
            by_grade.update(estimate(later, grams))
        if own:
            totals[kind] = sorted_grams, by_grade

    return ceilings, {kind: estimate(kind, HEAP) for kind in ORDER}


def passing(source, targets):
    to_heaps = [dict(heap_id=heap, kg=1) for heap in targets]
    return dict(heap_id=source, hours=1, input_kg=len(targets), outputs=[], to_heaps=to_heaps, waste_kg=0)


with yard.server() as owner:
    owner.must("PUT", "/rates", dict(labor_per_hour=WAGE, disposal_per_kg=DISPOSAL / 10_000, margin_percent=10))
    for grade, price in GRADE_PRICES.items():
        owner.add("/grades", name=f"Grade {grade}", metal="copper", price_per_kg=price / 10_000)
    for kind, price in KIND_PRICES.items():
        owner.add("/kinds", name=f"Kind {kind}", unsorted_price_per_kg=price / 10_000)
        owner.add("/heaps", name=f"Bay {kind}", kind_id=kind)
    yard.psql(f"""insert into heap (name, kind_id)
        select 'Spare ' || n, 1 + n % {KINDS} from generate_series({KINDS}, {KINDS * HEAPS_EACH - 1}) n""")

    for jobs_of in [one_chain, every_chain]:
        print(f"With {jobs_of.__name__}:", flush=True)
        jobs = [job for at in range(KINDS - 1) for job in jobs_of(at)]
        load(jobs)
        ceilings, estimates = work_out(jobs)

        counted = owner.timed("GET", "/stock")
        assert counted["unestimated_kg"] * 1000 == HEAPS_EACH * sum(each[None] for each in estimates.values())
        for line in counted["grades"]:
            grams = sum(each.get(line["grade_id"], 0) for each in estimates.values())
            assert line["in_heaps_kg"] * 1000 == HEAPS_EACH * grams
        assert {line["kind_id"]: line["ceiling_per_kg"] * 10_000 for line in owner.timed("GET", "/ceilings")["items"]} == ceilings
        assert [heap["kind_id"] for heap in owner.timed("GET", "/advice")["unknown"]] == ORDER[-1:] * HEAPS_EACH
        assert owner.timed("GET", "/warnings")["unestimated_kg"] == counted["unestimated_kg"]
        owner.timed("POST", "/sales", dict(grade_id=1, buyer="Mill", kg=1, due_on="2027-04-01"))
        bought = owner.timed("POST", "/purchases", dict(heap_id=ORDER[0], seller="Sam", kg=1, price_per_kg=1))
        assert bought["ceiling_per_kg"] * 10_000 == ceilings[ORDER[0]]

        assert owner.timed("POST", "/jobs", passing(ORDER[-1], ORDER[:1]), status=409)["code"] == "kind_loop"
        saved = owner.timed("POST", "/jobs", passing(ORDER[0], ORDER[1:21]))
        owner.timed("POST", f"/jobs/{saved['id']}/void")

        # The heap at the end of the chains can't join the first kind.
        assert owner.timed("PATCH", f"/heaps/{ORDER[-1]}", dict(kind_id=ORDER[0]), status=409)["code"] == "kind_loop"

    # With one chain cut short, its first heap can join the last kind, and takes its job with it.
    load([job for at in range(KINDS - 2) for job in one_chain(at)])
    owner.timed("PATCH", f"/heaps/{ORDER[0]}", dict(name="x" * 100, kind_id=ORDER[-1]), status=200)
    jobs = {line["kind_id"]: line["jobs"] for line in owner.timed("GET", "/ceilings")["items"]}
    assert (jobs[ORDER[0]], jobs[ORDER[-1]]) == (0, 1)
