#!/usr/bin/env python3
"""Runs the built server on the largest accounts that the quotas allow, and with many callers at once."""
import time
from concurrent.futures import ThreadPoolExecutor

from harness import ADMIN, add_customer, approve, call, fill, forward, long_domain, make, merger, numbered, run, timed


def merger_of_clashes():
    """5,000 clashes, which leave 10,000 entries under two domains. Every name is as long as it can be."""
    old, new = long_domain("old"), long_domain("new")
    account, token = add_customer(old, new)
    fill(account, old, 5000, "lpad(n::text, 64, 'm')", mailbox="n")
    fill(account, new, 5000, "lpad(n::text, 64, 'm')", mailbox="5000 + n")

    change = merger(old, new)
    clashes = timed("clashes", 409, token, "/previews", {"change": change})["clashes"]
    change["answers"] = [
        {"name": clash["name"], "keep": "target", "rename_source": "r" + clash["name"][1:]}
        for clash in clashes
    ]
    assert len(approve("a merger", token, change)["effects"]) == 15000

    one_more = {"change": {"type": "add_mailbox", "address": f"more@{new}"}}
    assert timed("one too many", 422, token, "/changes", one_more)["code"] == "too_many_addresses"
    assert len(timed("a page", 200, token, "/addresses")["items"]) == 500


def wide_list():
    """19,999 aliases of a list whose five members are all replaced."""
    home, far = long_domain("wide"), long_domain("far")
    account, token = add_customer(home)

    def members(letter):
        to = [f"{letter * 63}{n}@{far}" for n in range(5)]
        return {"type": "set_forward", "address": f"all@{home}", "to": to}

    assert call(token, "/changes", {"change": members("a")})[0] == 200
    fill(account, home, 19999, "lpad(n::text, 64, 'a')", targets=f"array['all@{home}']")
    assert len(approve("new members", token, members("b"))["effects"]) == 20000


def long_list():
    """One list of 100,000, which all fall into another customer's catch-all."""
    _, token = add_customer("list.test")
    _, other = add_customer("sink.test")
    sink = {"type": "set_forward", "address": "*@sink.test", "to": [f"{n}@far.test" for n in range(100000)]}
    approve("a long catch-all", other, sink)
    change = {"type": "set_forward", "address": "all@list.test", "to": [f"{n}@sink.test" for n in range(100000)]}
    approve("a long list", token, change)
    assert len(timed("its trace", 200, ADMIN, "/support/traces/all@list.test")["recipients"]) == 100000


def deep_chain():
    """19,999 forwards in a row, which end at a mailbox."""
    account, token = add_customer("deep.test")
    fill(account, "deep.test", 19999, "n::text", targets="array[(n + 1) || '@deep.test']")
    fill(account, "deep.test", 1, "'20000'", mailbox="1")
    for caller, path in [(token, "/traces/"), (ADMIN, "/support/traces/")]:
        assert timed(path, 200, caller, path + "1@deep.test")["recipients"] == ["20000@deep.test"]

    deletion = {"type": "delete_mailbox", "address": "20000@deep.test"}
    looped = {"change": {**deletion, "forward_to": ["1@deep.test"]}}
    assert len(timed("a long loop", 409, token, "/changes", looped)["addresses"]) == 20000
    assert len(approve("a deletion", token, deletion)["effects"]) == 20000


def list_into_catch_all():
    """A list of 33,000 falls into a catch-all of 33,000, whose mail all bounces."""
    _, token = add_customer("top.test", "net.test", only_granted=["mid.test", "end.test"])
    make(token, {"type": "add_mailbox", "address": "ann@top.test"})
    make(token, forward("all@top.test", [f"{n}@mid.test" for n in range(33000)]))
    make(token, forward("*@net.test", [f"{n}@end.test" for n in range(33000)]))
    for domain in ["mid.test", "end.test"]:
        make(token, {"type": "add_domain", "domain": domain}, needs_approval=True)
    make(token, merger("mid.test", "net.test"), needs_approval=True)

    deletion = {"type": "delete_mailbox", "address": "ann@top.test", "forward_to": ["all@top.test"]}
    refusal = timed("a deletion into both", 409, token, "/previews", {"change": deletion})
    assert refusal["code"] == "falls_into_catch_all" and len(refusal["addresses"]) == 33000


def one_list_into_another():
    """However two long lists are joined, no request's work is their product, which would get 500."""
    for way in ["aliases", "catch-all", "neighbor"]:
        top, mid, end, spare = (f"{part}.{way}.test" for part in ["top", "mid", "end", "spare"])
        own = [top, spare] if way == "neighbor" else [top, spare, mid, end]
        account, token = add_customer(*own, only_granted=[f"late.{way}.test"])
        mid_owner = add_customer(mid, end)[0] if way == "neighbor" else account

        fill(account, top, 1, "'ann'", mailbox="1")
        fill(account, top, 1, "'all'", targets=numbered(mid, 1, 19000))
        fill(mid_owner, mid, 1, "'big'" if way == "aliases" else "'*'", targets=numbered(end, 1, 40000))
        if way == "aliases":
            fill(account, mid, 19000, "n::text", targets=f"array['big@{mid}']")

        for change in [
            {"type": "add_domain", "domain": f"late.{way}.test"},
            {"type": "add_mailbox", "address": f"bo@{top}"},
            forward(f"*@{spare}", [f"all@{top}"]),
            {"type": "remove_forward", "address": f"all@{top}"},
            {"type": "delete_mailbox", "address": f"ann@{top}", "forward_to": [f"all@{top}"]},
            merger(top, spare),
        ]:
            falls = way == "catch-all" and "forward_to" in change
            timed(f"{change['type']} by {way}", 409 if falls else 200, token, "/previews", {"change": change})
        for caller, path in [(token, "/traces/"), (ADMIN, "/support/traces/")]:
            timed(f"{path} by {way}", 200, caller, f"{path}all@{top}")


def many_at_once():
    """Four customers each send 25 changes at once, and each mailbox gets a number of its own."""
    tokens = [add_customer(f"busy{n}.test")[1] for n in range(4)]

    def add(n):
        change = {"type": "add_mailbox", "address": f"{n}@busy{n % 4}.test"}
        return call(tokens[n % 4], "/changes", {"change": change})[0]

    start = time.monotonic()
    with ThreadPoolExecutor(100) as pool:
        statuses = list(pool.map(add, range(100)))
    print(f"many at once: {time.monotonic() - start:.2f} s", flush=True)
    assert statuses == [200] * 100, statuses
    for token in tokens:
        numbers = [item["mailbox"] for item in call(token, "/addresses")[1]["items"]]
        assert sorted(numbers) == list(range(1, 26))


SCENES = [
    many_at_once,
    merger_of_clashes,
    wide_list,
    long_list,
    deep_chain,
    one_list_into_another,
    list_into_catch_all,
]

if __name__ == "__main__":
    run(*SCENES)
