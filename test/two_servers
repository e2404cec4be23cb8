#!/usr/bin/env python3
"""Hands race to sort one heap through two copies of the server, while the owner takes stock."""
import concurrent.futures
import sys

sys.dont_write_bytecode = True
import yard

with yard.server() as first, yard.server(1) as second:
    copper = first.add("/grades", name="Bright", metal="copper", price_per_kg=8)
    heap = first.add("/heaps", name="Bay 1", kind_id=first.add("/kinds", name="Cable"))
    first.add("/purchases", heap_id=heap, seller="Sam", kg=1010, price_per_kg=2)
    job = dict(heap_id=heap, hours=1, input_kg=10, waste_kg=6, outputs=[dict(grade_id=copper, kg=4)])
    first.add("/jobs", **job)

    def sort_and_count(turn):
        client = (first, second)[turn % 2]
        status, _ = client.call("POST", "/jobs", job)
        counted = client.must("GET", "/stock")["copper"]
        assert counted["in_piles_kg"] + counted["in_heaps_kg"] == 404, counted
        return status

    with concurrent.futures.ThreadPoolExecutor(8) as pool:
        statuses = sorted(pool.map(sort_and_count, range(120)))

    assert statuses == [201] * 100 + [409] * 20, statuses
    assert second.must("GET", "/stock")["copper"] == dict(in_piles_kg=404, in_heaps_kg=0)

    # Then they race to close a ring of eight kinds. No two of the jobs share a heap.
    kinds = [first.add("/kinds", name=f"Stage {n}") for n in range(8)]
    sources = [first.add("/heaps", name=f"Out {kind}", kind_id=kind) for kind in kinds]
    targets = [first.add("/heaps", name=f"In {kind}", kind_id=kind) for kind in kinds]
    for heap in sources:
        first.add("/adjustments", heap_id=heap, change_kg=1, reason="opening stock")

    def pass_on(turn):
        job = dict(heap_id=sources[turn], hours=1, input_kg=1, waste_kg=0, outputs=[])
        return (first, second)[turn % 2].call("POST", "/jobs", dict(job, to_heaps=[dict(heap_id=targets[turn - 1], kg=1)]))

    for _ in range(10):
        with concurrent.futures.ThreadPoolExecutor(8) as pool:
            replies = list(pool.map(pass_on, range(8)))

        assert [reply.get("code") for status, reply in replies if status != 201] == ["kind_loop"], replies
        for status, reply in replies:
            if status == 201:
                first.must("POST", f"/jobs/{reply['id']}/void")

    # Each kind now passes weight to a heap that leads nowhere, and corrections race to close the ring.
    spare = first.add("/kinds", name="Spare")
    for turn in range(8):
        assert pass_on(turn)[0] == 201
        first.must("PATCH", f"/heaps/{targets[turn - 1]}", dict(kind_id=spare))

    def correct(turn):
        return (first, second)[turn % 2].call("PATCH", f"/heaps/{targets[turn]}", dict(kind_id=kinds[turn]))

    for _ in range(10):
        with concurrent.futures.ThreadPoolExecutor(8) as pool:
            replies = list(pool.map(correct, range(8)))

        assert [reply.get("code") for status, reply in replies if status != 200] == ["kind_loop"], replies
        second.must("GET", "/stock")
        for heap in targets:
            first.must("PATCH", f"/heaps/{heap}", dict(kind_id=spare))
