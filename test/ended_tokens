#!/usr/bin/env python3
"""Ends and replaces tokens while their holders write without a pause, through two copies of the server."""
import concurrent.futures
import itertools
import subprocess
import sys
import time

sys.dont_write_bytecode = True
import yard

ENDINGS = {"DELETE": 204, "POST": 201}


def new_token(account):
    return admin.must("POST", f"/accounts/{account}/token")["token"]


def end_token(method, account):
    status, reply = admin.call(method, f"/accounts/{account}/token")
    assert status == ENDINGS[method], (method, status, reply)
    return reply and reply["token"]


def keep_renewing(port, tokens):
    """Always uses the latest of `tokens`, and returns the status that stopped it."""
    for _ in range(10_000):
        status, reply = yard.Client(port, tokens[-1]).call("POST", f"/accounts/{partner}/token", {})
        if status != 201:
            return status
        tokens.append(reply["token"])


def buy(port, token, heap):
    return yard.Client(port, token).call("POST", "/purchases", dict(heap_id=heap, seller="Sam", kg=1, price_per_kg=1))[0]


def rename(port, token, heap):
    return yard.Client(port, token).call("PATCH", f"/heaps/{heap}", dict(name=f"Bay {heap} at {time.time_ns()}"))[0]


def keep_writing(write, port, token, heap):
    statuses = (write(port, token, heap) for _ in range(2000))
    return next((status for status in statuses if status >= 400), None)


def all_heaps():
    return admin.must("GET", "/heaps")["items"]


def wait_for_queue(psql, size):
    """Waits until that many statements in this database are waiting for locks."""
    for _ in range(200):
        print("""select from pg_stat_clear_snapshot(); select count(*) from pg_stat_activity
            where datname = current_database() and wait_event_type = 'Lock';""", file=psql.stdin, flush=True)
        if int(psql.stdout.readline()) == size:
            return
        time.sleep(0.05)
    raise AssertionError(f"there were never {size} statements waiting")


with yard.server() as admin, yard.server(1) as second, concurrent.futures.ThreadPoolExecutor(12) as pool:
    ports = [admin.port, second.port]
    partner = admin.add("/accounts", name="Pat", role="owner")
    clerk = admin.add("/accounts", name="Cleo", role="clerk")
    kind = admin.add("/kinds", name="Motors")
    heaps = [admin.add("/heaps", name=f"Bay {n}", kind_id=kind) for n in range(12)]

    # An owner can't outrun the admin by renewing.
    for method, port, turn in itertools.product(ENDINGS, ports, range(100)):
        tokens = [new_token(partner)]
        renewing = pool.submit(keep_renewing, port, tokens)
        time.sleep(turn / 10_000)
        replacement = end_token(method, partner)
        assert renewing.result() == 401, (method, turn)
        assert all(yard.Client(port, token).call("GET", "/rates")[0] == 401 for token in tokens)
        if replacement:
            yard.Client(port, replacement).must("GET", "/accounts")

    # Writes that always overlap can't put the ending off, and none is saved after it. A purchase's
    # foreign key locks its account, so a rename, which has none, is tried too.
    for method, (account, write), _ in itertools.product(ENDINGS, [(clerk, buy), (partner, rename)], range(5)):
        token = new_token(account)
        writing = [pool.submit(keep_writing, write, ports[heap % 2], token, heap) for heap in heaps]
        time.sleep(0.2)
        end_token(method, account)
        when_answered = all_heaps()
        assert [each.result() for each in writing] == [401] * len(heaps)
        assert all_heaps() == when_answered

    # A write is let in, and then kept waiting by the database. The ending waits for that one, and a
    # later write can't get ahead of it.
    def end_and_look(method):
        end_token(method, partner)
        return all_heaps()

    for method in ENDINGS:
        token = new_token(partner)
        with subprocess.Popen(yard.PSQL, stdin=subprocess.PIPE, stdout=subprocess.PIPE, text=True) as holder:
            print("begin; lock heap in exclusive mode; select 1;", file=holder.stdin, flush=True)
            holder.stdout.readline()
            early = pool.submit(buy, second.port, token, heaps[0])
            wait_for_queue(holder, 1)
            ending = pool.submit(end_and_look, method)
            wait_for_queue(holder, 2)
            late = pool.submit(yard.Client(second.port, token).call, "POST", "/kinds", dict(name=method))
            wait_for_queue(holder, 3)
        assert (early.result(), late.result()[0]) == (201, 401)
        assert all_heaps() == ending.result()
