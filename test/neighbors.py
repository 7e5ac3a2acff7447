#!/usr/bin/env python3
"""Checks that other customers' forwarding only holds up a change that sends mail there."""
import time

from harness import add_customer, call, fill, forward, make, run


def add_hub():
    """all@hub.test leads to 200 lists of 20 customers, each with 9,999 addresses of 253 characters."""
    far = ".".join(["x" * 63, "x" * 63, "x" * 55, "test"])
    for n in range(20):
        members = f"array(select lpad('{n}-' || n || '-' || m, 64, 'm') || '@{far}' from generate_series(1, 9999) m)"
        fill(add_customer(f"big{n}.test")[0], f"big{n}.test", 10, "n::text", targets=members)

    lists = "array(select 1 + m % 10 || '@big' || m / 10 || '.test' from generate_series(0, 199) m)"
    fill(add_customer("hub.test")[0], "hub.test", 1, "'all'", targets=lists)


def quickly(label, token, change, path="/previews"):
    """Other scripts share the cores, so this takes the best of three tries, but for a change that's made."""
    times = []
    for _ in range(3 if path == "/previews" else 1):
        start = time.monotonic()
        status, reply = call(token, path, {"change": change})
        times.append(time.monotonic() - start)
        assert status == 200, (label, status, reply)

    print(f"{label}: {min(times):.2f} s", flush=True)
    assert min(times) < 1, label


def beside_a_forward_to_the_hub():
    account, token = add_customer("old.test", "new.test")
    make(token, {"type": "add_mailbox", "address": "boss@old.test"})
    fill(account, "old.test", 1, "'news'", targets="array['all@hub.test']")

    quickly("a new mailbox", token, {"type": "add_mailbox", "address": "kim@old.test"}, "/changes")
    quickly("a deletion", token, {"type": "delete_mailbox", "address": "boss@old.test"})
    quickly("a new forward", token, forward("info@old.test", ["boss@old.test"]))
    quickly("a removal", token, {"type": "remove_forward", "address": "news@old.test"})


run(add_hub, beside_a_forward_to_the_hub)
