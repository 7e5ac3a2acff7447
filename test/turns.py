#!/usr/bin/env python3
"""Checks that one customer's many requests can't take the server from the others."""
from concurrent.futures import ThreadPoolExecutor

from harness import add_customer, call, fill, forward, make, run


def flood_from_one_customer():
    """Others' changes don't wait behind all of these, and each of them is answered too."""
    account, token = add_customer("flood.test")
    fill(account, "flood.test", 3000, "n::text", targets="array[n || '@far.test']")
    neighbors = [(f"near{n}.test", add_customer(f"near{n}.test")[1]) for n in range(4)]
    addition = {"change": {"type": "add_mailbox", "address": "ann@flood.test"}}

    def answered():
        return sum(request.done() for request in flood)

    def longest_wait(domain, neighbor):
        waits = [0]
        while (before := answered()) < len(flood):
            make(neighbor, forward(f"{len(waits)}@{domain}", ["pat@far.test"]))
            waits.append(answered() - before)
        return max(waits)

    with ThreadPoolExecutor(104) as pool:
        flood = [pool.submit(call, token, "/previews", addition) for _ in range(100)]
        waits = list(pool.map(longest_wait, *zip(*neighbors)))

    print("others waited behind", waits, flush=True)
    assert max(waits) < 15, waits
    assert [request.result()[0] for request in flood] == [200] * 100


run(flood_from_one_customer)
