#!/usr/bin/env python3
"""Fills every quota, with each kind yielding every grade, and then asks for each report."""
import sys

sys.dont_write_bytecode = True
import yard

GRADES, KINDS, HEAPS = 200, 200, 10_000
MOST = 1_000_000
SALES = 100_000  # They have no quota, so this is just far more than a page.


def name(number):
    return str(number).rjust(100, "x")


def add_full_heap(number):
    heap = owner.add("/heaps", name=name(number), kind_id=kinds[number % KINDS])
    owner.add("/adjustments", heap_id=heap, change_kg=9 * MOST, reason="opening stock")
    return heap


def load_full_heaps(first, last):
    """Saves the same rows as add_full_heap, under the same rules, without two requests for each."""
    yard.psql(f"""
        with added as (
          insert into heap (name, kind_id, kg)
          select lpad(n::text, 100, 'x'), {kinds[0]} + n % {KINDS}, {9 * MOST}
          from generate_series({first}, {last}) n returning id, kg)
        insert into adjustment (heap_id, change_kg, reason, recorded_by)
        select id, kg, 'opening stock', 1 from added
        """)


def load_sales():
    """Promises each grade an equal share of SALES, each as large as a sale can be."""
    yard.psql(f"""
        insert into sale (grade_id, buyer, kg, due_on)
        select {grades[0]} + n % {GRADES}, 'Mill', {MOST}, '2027-04-01' from generate_series(1, {SALES}) n
        """)


with yard.server() as owner:
    owner.must("PUT", "/rates", dict(labor_per_hour=MOST, disposal_per_kg=MOST, margin_percent=10))
    grades = [owner.add("/grades", name=name(n), metal="copper", price_per_kg=MOST) for n in range(GRADES)]
    kinds = [owner.add("/kinds", name=name(n)) for n in range(KINDS)]
    heaps = [add_full_heap(n) for n in range(KINDS)]
    load_full_heaps(KINDS, HEAPS - 2)
    add_full_heap(HEAPS - 1)

    outputs = [dict(grade_id=grade, kg=MOST // GRADES) for grade in grades]
    for heap in heaps:
        owner.add("/jobs", heap_id=heap, hours=1000, input_kg=MOST, waste_kg=0, outputs=outputs)

    assert owner.call("POST", "/grades", dict(name="more", metal="other", price_per_kg=1))[0] == 409
    assert owner.call("POST", "/kinds", dict(name="more"))[0] == 409
    assert owner.call("POST", "/heaps", dict(name="more", kind_id=kinds[0]))[0] == 409

    counted = owner.timed("GET", "/stock")["copper"]
    assert counted["in_piles_kg"] + counted["in_heaps_kg"] == HEAPS * 9 * MOST
    assert len(owner.timed("GET", "/advice")["sort"]) == HEAPS
    assert owner.timed("GET", "/ceilings")["items"][-1]["ceiling_per_kg"] == 899_100
    assert len(owner.timed("GET", "/jobs")["items"][-1]["outputs"]) == GRADES

    bought = owner.timed("POST", "/purchases", dict(heap_id=heaps[0], seller=name(0), kg=MOST, price_per_kg=MOST))
    assert bought["paid"] == MOST * MOST and bought["is_over_ceiling"]
    owner.timed("POST", "/sales", dict(grade_id=grades[0], buyer=name(0), kg=MOST, due_on="9999-12-31"))
    assert owner.timed("GET", "/warnings")["items"] == []
    owner.timed("POST", "/jobs/1/void")

    # That job is mended, a grade becomes aluminum, and the sale gets all that it can take.
    owner.timed("POST", "/jobs", dict(heap_id=heaps[0], hours=999, input_kg=MOST, waste_kg=0, outputs=outputs, in_place_of=1))
    owner.timed("PATCH", f"/grades/{grades[1]}", dict(metal="aluminum"), status=200)
    counted = owner.timed("GET", "/stock")["aluminum"]
    assert counted["in_piles_kg"] + counted["in_heaps_kg"] == (HEAPS * 9 + 1) * MOST // GRADES
    owner.add("/adjustments", grade_id=grades[0], change_kg=MOST, reason="stocktake")
    owner.timed("POST", "/deliveries", dict(sale_id=1, kg=MOST))
    owner.timed("POST", "/deliveries", dict(sale_id=1, kg=MOST // 20))
    assert owner.call("POST", "/deliveries", dict(sale_id=1, kg=0.001))[1]["code"] == "more_than_owed"
    owner.timed("POST", "/deliveries/1/void")

    # Every grade is now short, so each sale has to show up in a warning.
    load_sales()
    promised = [warning["promised_kg"] for warning in owner.timed("GET", "/warnings")["items"]]
    assert len(promised) == GRADES and sum(promised) == (SALES + 1) * MOST - MOST // 20
