#!/usr/bin/env python3
"""Ends and replaces tokens while their holders write without a pause, through two copies of the server."""
import concurrent.futures
import itertools
import os
import subprocess
import sys
import time

sys.dont_write_bytecode = True
import yard

ENDINGS = {"DELETE": 204, "POST": 201}


def new_token(account):
    return admin.must("POST", f"/accounts/{account}/token")["token"]


def end_token(method, account):
    status, reply = admin.call(method, f"/accounts/{account}/token")
    assert status == ENDINGS[method], (method, status, reply)
    return reply and reply["token"]


def keep_renewing(port, tokens):
    """Always uses the latest of `tokens`, and returns the status that stopped it."""
    for _ in range(10_000):
        status, reply = yard.Client(port, tokens[-1]).call("POST", f"/accounts/{partner}/token", {})
        if status != 201:
            return status
        tokens.append(reply["token"])


def buy(port, token, heap):
    return yard.Client(port, token).call("POST", "/purchases", dict(heap_id=heap, seller="Sam", kg=1, price_per_kg=1))[0]


def keep_buying(port, token, heap):
    statuses = (buy(port, token, heap) for _ in range(2000))
    return next((status for status in statuses if status != 201), None)


def weights():
    return [heap["kg"] for heap in admin.must("GET", "/heaps")["items"]]


with yard.server() as admin, yard.server(1) as second, concurrent.futures.ThreadPoolExecutor(12) as pool:
    ports = [admin.port, second.port]
    partner = admin.add("/accounts", name="Pat", role="owner")
    clerk = admin.add("/accounts", name="Cleo", role="clerk")
    kind = admin.add("/kinds", name="Motors")
    heaps = [admin.add("/heaps", name=f"Bay {n}", kind_id=kind) for n in range(12)]

    # An owner can't outrun the admin by renewing.
    for method, port, turn in itertools.product(ENDINGS, ports, range(100)):
        tokens = [new_token(partner)]
        renewing = pool.submit(keep_renewing, port, tokens)
        time.sleep(turn / 10_000)
        replacement = end_token(method, partner)
        assert renewing.result() == 401, (method, turn)
        assert all(yard.Client(port, token).call("GET", "/rates")[0] == 401 for token in tokens)
        if replacement:
            yard.Client(port, replacement).must("GET", "/accounts")

    # Writes that always overlap can't put the ending off, and none is saved after it.
    for method in [*ENDINGS] * 5:
        token = new_token(clerk)
        buying = [pool.submit(keep_buying, ports[heap % 2], token, heap) for heap in heaps]
        time.sleep(0.2)
        end_token(method, clerk)
        when_answered = weights()
        assert [each.result() for each in buying] == [401] * len(heaps)
        assert weights() == when_answered

    # Nor is a write that has been let in, and is then kept waiting by the database.
    for method in ENDINGS:
        token = new_token(clerk)
        psql = ["psql", os.environ["DATABASE_URL"], "-qAt", "-c", "begin; lock heap in exclusive mode"]
        with subprocess.Popen([*psql, "-c", "select 1", "-c", "select pg_sleep(2)"], stdout=subprocess.PIPE) as holder:
            holder.stdout.readline()
            waiting = pool.submit(buy, second.port, token, heaps[0])
            time.sleep(0.5)
            end_token(method, clerk)
            when_answered = weights()
            holder.communicate()
        assert waiting.result() in (201, 401)
        assert weights() == when_answered
