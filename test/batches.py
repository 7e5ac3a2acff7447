#!/usr/bin/env python3
"""Runs the built server on full batches, for accounts at their quotas. Each reply has 10 s."""
import time

from harness import add_customer, batch, call, fill, forward, long_domain, merger, numbered, run, small_changes, timed


def make_in_time(label, token, changes):
    assert len(changes) == 1000
    body = {"change": batch(changes)}
    for path in ["/previews", "/changes"]:
        start = time.monotonic()
        report = timed(f"{path} of {label}", 200, token, path, body)
        assert time.monotonic() - start < 10, label
        body["approval"] = report.get("approval")
    return report


def deletion(address, **more):
    return {"type": "delete_mailbox", "address": address, **more}


def entries(token):
    page = {"next": ""}
    while page.get("next") is not None:
        page = call(token, f"/addresses?after={page['next']}")[1]
        yield from page["items"]


def every_tenth_mailbox():
    """1,000 of 10,000 mailboxes go, and each is on 10 of 1,000 lists."""
    account, token = add_customer("old.test", "new.test")
    fill(account, "old.test", 10000, "'m' || n - 1", mailbox="n")
    members = "array(select 'm' || (10 * (n - 1) + m) % 10000 || '@old.test' from generate_series(0, 99) m)"
    fill(account, "old.test", 1000, "'list' || n - 1", targets=members)

    report = make_in_time("1,000 deletions", token, [deletion(f"m{n}@old.test") for n in range(0, 10000, 10)])
    assert [len(report[part]) for part in ["effects", "records", "deleted_mailboxes"]] == [2000, 2000, 1000]
    assert [sum(len(effect[side]) for effect in report["effects"]) for side in ["loses", "gains"]] == [11000, 0]
    assert [len(entry["to"]) for entry in entries(token) if "to" in entry] == [90] * 1000


def ten_mergers(word="chain", lists=8000):
    """Each merger rewrites every list's 11 targets, and 99 deletions follow it. Every name is as long as it can be."""
    chain, shop = [long_domain(f"{word}{n}") for n in range(11)], long_domain(f"{word}-shop")
    account, token = add_customer(*chain, shop)
    fill(account, chain[0], 990, "lpad(n::text, 64, 'm')", mailbox="n")
    members = f"array(select lpad((1 + (n + 90 * m) % 990)::text, 64, 'm') || '@{chain[0]}' from generate_series(0, 10) m)"
    fill(account, shop, lists, "lpad(n::text, 64, 'l')", targets=members)

    changes = []
    for n in range(10):
        leavers = [f"{m:m>64}@{chain[0]}" for m in range(99 * n + 1, 99 * n + 100)]
        changes += [merger(chain[n], chain[n + 1]), deletion(leavers[0])]
        changes += [deletion(one, forward_to=[f"{one[:64]}@{long_domain('far')}"]) for one in leavers[1:]]

    report = make_in_time("10 mergers", token, changes)
    assert len(report["deleted_mailboxes"]) == 990
    assert sum(len(effect["loses"]) for effect in report["effects"]) == 990 + 11 * lists


def over_the_quota_on_the_way():
    """A list that fills the body joins one of 99,000, and lasts through the deletions and mergers."""
    chain = [f"way{n}.test" for n in range(11)]
    account, token = add_customer(*chain, "lists.test")
    fill(account, chain[0], 988, "n::text", mailbox="n")
    leavers = [f"{n}@{chain[0]}" for n in range(1, 989)]
    far = numbered(long_domain("far"), 1, 99000, "f")
    fill(account, "lists.test", 1, "'all'", targets=f"{numbered(chain[0], 1, 988)} || {far}")

    changes = [forward("more@lists.test", leavers + [f"{n:x}@a.b" for n in range(310000)])]
    for n in range(10):
        changes += [deletion(one) for one in leavers[n::10]] + [merger(chain[n], chain[n + 1])]
    changes.append({"type": "remove_forward", "address": "more@lists.test"})
    assert len(make_in_time("a long way round", token, changes)["deleted_mailboxes"]) == 988


def among_small_changes():
    """A batch that conflicts is made up to three times. This one is smaller, as other scripts share the cores."""
    with small_changes("beside"):
        ten_mergers("busy", lists=2000)


run(every_tenth_mailbox, ten_mergers, over_the_quota_on_the_way, among_small_changes)
