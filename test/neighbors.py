#!/usr/bin/env python3
"""Checks that other customers' forwarding only holds up a change that sends mail there."""
import functools

from harness import (
    add_customer, approve, batch, best_time, fill, forward, long_domain, make, merger, numbered, run, timed,
)


@functools.cache
def hub():
    """Returns an address that leads to 200 lists of 20 customers, each with 9,999 addresses of 253 characters.

    The first scene that asks for it adds it.
    """
    far = ".".join(["x" * 63, "x" * 63, "x" * 55, "test"])
    for n in range(20):
        members = f"array(select lpad('{n}-' || n || '-' || m, 64, 'm') || '@{far}' from generate_series(1, 9999) m)"
        fill(add_customer(f"big{n}.test")[0], f"big{n}.test", 10, "n::text", targets=members)

    lists = "array(select 1 + m % 10 || '@big' || m / 10 || '.test' from generate_series(0, 199) m)"
    fill(add_customer("hub.test")[0], "hub.test", 1, "'all'", targets=lists)
    return "all@hub.test"


def beside_a_forward_to_the_hub():
    account, token = add_customer("old.test", "new.test")
    make(token, {"type": "add_mailbox", "address": "boss@old.test"})
    fill(account, "old.test", 1, "'news'", targets=f"array['{hub()}']")

    mailbox = {"type": "add_mailbox", "address": "kim@old.test"}
    assert best_time("a new mailbox", token, mailbox, tries=1, path="/changes") < 1
    assert best_time("a deletion", token, {"type": "delete_mailbox", "address": "boss@old.test"}, tries=3) < 1
    assert best_time("a new forward", token, forward("info@old.test", ["boss@old.test"]), tries=3) < 1
    assert best_time("a removal", token, {"type": "remove_forward", "address": "news@old.test"}, tries=3) < 1


def near_a_forward_to_the_hub():
    """Each of these touches a forward that leads to the hub, and sends no more mail there."""
    account, token = add_customer("from.test", "to.test", "shop.test", only_granted=["late.test"])
    make(add_customer("relay.test")[1], forward("back@relay.test", ["news@shop.test"]))
    make(token, {"type": "add_mailbox", "address": "boss@from.test"})
    make(token, forward("sales@to.test", ["x@far.test"]))
    fill(account, "from.test", 1, "'sales'", targets=f"array['{hub()}']")
    fill(account, "shop.test", 1, "'news'", targets=f"array['boss@from.test', '{hub()}']")

    relayed = forward("info@shop.test", ["back@relay.test"])
    for label, change in {
        "a new domain": {"type": "add_domain", "domain": "late.test"},
        "a member's deletion": {"type": "delete_mailbox", "address": "boss@from.test"},
        "one more member": forward("news@shop.test", [hub(), "y@far.test"]),
        "a merger that drops one": merger("from.test", "to.test", [{"name": "sales", "keep": "target"}]),
        "mail back to one that's removed": batch([relayed, {"type": "remove_forward", "address": "news@shop.test"}]),
        "one that's set and removed": batch(
            [forward("a@to.test", [hub()]), {"type": "remove_forward", "address": "a@to.test"}]
        ),
    }.items():
        assert best_time(label, token, change, tries=3) < 1, label


def choosing_beside_a_forward_to_the_hub():
    """An unanswered name's mail is followed through another customer, and no other mail is."""
    account, token = add_customer("first.test", "second.test", "third.test")
    make(add_customer("desk.test")[1], forward("in@desk.test", ["x@far.test"]))
    make(token, forward("help@first.test", ["in@desk.test"]))
    make(token, forward("help@second.test", ["help@first.test"]))
    make(token, forward("info@first.test", ["in@desk.test"]))
    make(token, forward("info@second.test", ["help@second.test"]))
    fill(account, "third.test", 1, "'news'", targets=f"array['help@first.test', '{hub()}']")
    assert best_time("a merger that chooses", token, merger("first.test", "second.test"), tries=3) < 1

    fill(account, "first.test", 1, "'news'", targets=f"array['{hub()}']")
    removal = {"type": "remove_forward", "address": "news@second.test"}
    change = batch([merger("first.test", "second.test"), removal])
    assert best_time("one that's merged and removed", token, change, tries=3) < 1


def many_loops_through_a_neighbor():
    """The target's entries of 7,000 names would each come back from another customer's list."""
    (account, token), (other, _) = add_customer("old.ring.test", "new.ring.test"), add_customer("ring.test")
    for address, target in [("hub@old", "all@ring"), ("hub@new", "x@far"), ("boss@old", "y@far"), ("boss@new", "x@far")]:
        make(token, forward(f"{address}.ring.test", [f"{target}.test"]))
    fill(account, "old.ring.test", 7000, "n::text", targets="array['boss@new.ring.test']")
    fill(account, "new.ring.test", 7000, "n::text", targets="array['hub@new.ring.test']")
    fill(other, "ring.test", 1, "'all'", targets=numbered("old.ring.test", 1, 7000))

    answers = [{"name": name, "keep": "source"} for name in ["hub", "boss"]]
    report = approve("7,000 loops", token, merger("old.ring.test", "new.ring.test", answers))
    assert [record.get("after", {}).get("to") for record in report["records"]].count(["boss@new.ring.test"]) == 7000


def back_to_a_full_account():
    """The mail comes back to a list of 99,000 of the longest addresses, so the database is sent that too."""
    (account, token), (_, other) = add_customer("full.test"), add_customer("echo.test")
    far = numbered(long_domain("far"), 1, 99000, "f")
    fill(account, "full.test", 1, "'all'", targets=f"{far} || array['out@echo.test']")
    make(other, forward("in@echo.test", ["all@full.test"]))
    make(other, forward("out@echo.test", ["a@full.test"]))

    timed("back to a full account", 200, token, "/previews", {"change": forward("b@full.test", ["in@echo.test"])})
    timed("around a full account", 409, token, "/previews", {"change": forward("a@full.test", ["in@echo.test"])})


def back_and_forth():
    """Mail goes between two customers 19,999 times. A query for each would take too long."""
    (ping, token), (pong, _) = add_customer("ping.test"), add_customer("pong.test")
    fill(ping, "ping.test", 19999, "n::text", targets="array[n || '@pong.test']")
    fill(pong, "pong.test", 19999, "n::text", targets="array[n + 1 || '@ping.test']")

    timed("back and forth", 200, token, "/previews", {"change": forward("0@ping.test", ["1@ping.test"])})
    refusal = timed("around", 409, token, "/previews", {"change": forward("20000@ping.test", ["1@ping.test"])})
    assert len(refusal["addresses"]) == 20000


run(
    beside_a_forward_to_the_hub,
    near_a_forward_to_the_hub,
    choosing_beside_a_forward_to_the_hub,
    many_loops_through_a_neighbor,
    back_to_a_full_account,
    back_and_forth,
)
