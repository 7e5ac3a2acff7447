#!/usr/bin/env python3
"""Runs the built server on the largest mergers whose clashes need no answer. More than 10 s of work would get 500."""
import itertools

from harness import (
    add_customer, approve, batch, best_time, fill, forward, long_domain, make, merger, numbered, run, timed,
)

NAME = "lpad(n::text, 64, 'm')"


def chain_of_clashes():
    """10,000 names, each of whose target's entries forwards to the next five. The last leads to the source's."""
    old, new, far = long_domain("old"), long_domain("new"), long_domain("far")
    account, token = add_customer(old, new)
    fill(account, old, 10000, NAME, targets=numbered(far, 1, 1, "m"))
    fill(account, new, 10000, NAME, targets=numbered(old, "least(n + 1, 10000)", "least(n + 5, 10000)", "m"))

    report = approve("a chain of clashes", token, merger(old, new))
    kept = [record["after"]["to"] for record in report["records"] if record.get("after")]
    assert report["effects"] == [] and len(kept) == 10000
    assert sum(to[0].endswith(far) for to in kept) == 1


def loops_under_a_chain():
    """5,000 of the target's entries each close a loop through the same 4,999 forwards."""
    old, new = "old.loops.test", "new.loops.test"
    account, token = add_customer(old, new)
    fill(account, old, 5000, NAME, targets="array['x@far.test']")
    fill(account, new, 5000, NAME, targets=f"array['1@{new}']")
    following = f"array(select m || '@{new}' from generate_series(n + 1, least(n + 6, 4999)) m)"
    fill(account, new, 4998, "n::text", targets=following)
    fill(account, new, 1, "'4999'", targets=numbered(old, 1, 5000, "m"))

    report = approve("loops under a chain", token, merger(old, new))
    kept = [record["after"]["to"] for record in report["records"] if record.get("after")]
    assert kept.count(["x@far.test"]) == 5000


def drawn(limit, salt="''"):
    """A number from 1 to `limit`, which is the same on each run."""
    return f"1 + abs(hashtext(n || '/' || {salt})::bigint) % ({limit})"


def add_lists(account, old, shop, names, count, size):
    """l0@shop forwards to `names` in old, and each further list to `size` of those before it, or to all of them."""
    fill(account, old, names, "'s' || n", targets="array['x@far.test']")
    fill(account, shop, 1, "'l0'", targets=f"array(select 's' || m || '@{old}' from generate_series(1, {names}) m)")
    earlier = f"select {drawn('n', 'm')} - 1 as k from generate_series(1, 200) m group by k order by min(m) limit {size}"
    fill(account, shop, count, "'l' || n", targets=f"array(select 'l' || k || '@{shop}' from ({earlier}) picked)")


def loops_under_many_lists():
    """7,000 of the target's entries each close a loop through one list, which 5,900 others lead to."""
    old, new, shop = (f"{part}.many.test" for part in ["old", "new", "shop"])
    account, token = add_customer(old, new, shop)
    add_lists(account, old, shop, 7000, 5900, 13)
    fill(account, shop, 1, "'b'", targets=f"array['l0@{shop}']")
    fill(account, new, 7000, "'s' || n", targets=f"array['b@{shop}']")

    assert best_time("no answers", token, merger(old, new), tries=2) < 3
    report = approve("loops under many lists", token, merger(old, new))
    kept = [record["after"]["to"] for record in report["records"] if record.get("after")]
    assert report["effects"] == [] and kept.count(["x@far.test"]) == 7000


def any_tangle_under_many_lists():
    """However the target's entries lead to each other, choosing costs little more than being told."""
    shapes = {
        "itself": ("s", "n"),
        "pairs": ("s", "((n - 1) # 1) + 1"),
        "ring": ("s", "n % 6000 + 1"),
        "any": ("s", drawn(6000)),
        "lists": ("l", drawn(6000)),
    }
    for shape, (letter, number) in shapes.items():
        old, new, shop = (f"{part}.{shape}.test" for part in ["old", "new", "shop"])
        account, token = add_customer(old, new, shop)
        fill(account, old, 1, "'*'", targets="array['x@far.test']")
        make(token, {"type": "add_mailbox", "address": f"eve@{shop}"})
        add_lists(account, old, shop, 6000, 6000, 10)
        deletion = {"type": "delete_mailbox", "address": f"eve@{shop}", "forward_to": [f"l6000@{shop}"]}
        make(token, deletion, needs_approval=True)

        # A few of the target's entries would send the deleted mailbox's mail to the catch-all.
        onward = f"array['{letter}' || ({number}) || '@{old if letter == 's' else shop}']"
        fill(account, new, 6000, "'s' || n", targets=f"{onward} || array(select 'ghost@{old}' where n % 999 = 0)")

        answers = [{"name": f"s{n}", "keep": "source"} for n in range(1, 6001)]
        told = best_time(f"{shape}, answered", token, merger(old, new, answers), tries=2)
        assert best_time(shape, token, merger(old, new), tries=2) < 1 + 5 * told, shape


def over_the_quota_after():
    """4,000 names would each gain the 40,000 recipients of a catch-all."""
    old, new = "old.after.test", "new.after.test"
    account, token = add_customer(old, new)
    for domain in [old, new]:
        fill(account, domain, 4000, NAME, targets=f"array[n || '@far.test', 'ghost@{new}']")
    fill(account, old, 1, "'*'", targets=numbered("far.test", 1, 40000, "m"))

    refusal = timed("over the quota after", 422, token, "/previews", {"change": merger(old, new)})
    assert refusal["code"] == "too_many_deliveries"


def over_the_quota_on_the_way():
    """At each of 10 mergers, 800 names lead to 120,000 recipients, no two of which are on the same lists."""
    chain = [f"way{n}.test" for n in range(11)]
    account, token = add_customer(*chain, "lists.test")
    for domain in chain:
        fill(account, domain, 800, NAME, targets="array[n || '@far.test', 'all@lists.test']")
    fill(account, "lists.test", 1, "'all'", targets="array['x@far.test']")

    lists = {f"{n}@lists.test": [] for n in range(490)}
    for n, pair in enumerate(itertools.combinations(lists, 2)):
        for address in pair:
            lists[address].append(f"{n:x}@a.b")

    changes = [forward(address, to) for address, to in lists.items()] + [forward("all@lists.test", list(lists))]
    changes += [merger(chain[n], chain[n + 1]) for n in range(10)] + [forward("all@lists.test", ["x@far.test"])]
    changes += [{"type": "remove_forward", "address": address} for address in lists]
    assert approve("over the quota on the way", token, batch(changes))["effects"] == []


def ten_mergers():
    """Each merger has a clash, beside 4,000 lists of 11. That's half of the quota, as other scripts share the cores."""
    chain, shop = [long_domain(f"chain{n}") for n in range(11)], long_domain("shop")
    account, token = add_customer(*chain, shop)
    fill(account, chain[0], 990, NAME, mailbox="n")
    fill(account, shop, 4000, NAME, targets=numbered(chain[0], "1 + n % 980", "11 + n % 980", "m"))
    for domain in chain:
        fill(account, domain, 1, "'info'", targets=numbered(shop, 1, 1, "m"))

    approve("10 mergers", token, batch([merger(chain[n], chain[n + 1]) for n in range(10)]))


run(
    chain_of_clashes,
    loops_under_a_chain,
    loops_under_many_lists,
    any_tangle_under_many_lists,
    over_the_quota_after,
    over_the_quota_on_the_way,
    ten_mergers,
)
