#!/usr/bin/env python3
"""Races changes on two real copies of the server, which share one database."""
from concurrent.futures import ThreadPoolExecutor

from harness import add_customer, batch, call, forward, make, merger, run

ROUNDS = 50


def race(*entrants):
    """Previews each (token, change), and then sends them all at once with their approvals.

    Returns "made" or the refusal's code for each. One that's made has to be just as it was shown.
    """
    previews = [call(token, "/previews", {"change": change})[1] for token, change in entrants]

    def send(n):
        (token, change), shown = entrants[n], previews[n]
        body = {"change": change, "approval": shown.pop("approval", None)}
        status, reply = call(token, "/changes", body, server=n % 2)
        if status != 200:
            return reply["code"]
        assert reply == shown, (reply, shown)
        return "made"

    with ThreadPoolExecutor(len(entrants)) as pool:
        return list(pool.map(send, range(len(entrants))))


def deletion_and_new_alias(n):
    (_, token), mailbox = add_customer(f"d{n}.test"), f"ann@d{n}.test"
    make(token, {"type": "add_mailbox", "address": mailbox})
    deletion = {"type": "delete_mailbox", "address": mailbox}
    ends = race((token, deletion), (token, forward(f"sales@d{n}.test", [mailbox])))
    assert ends in (["made", "unknown_target"], ["stale_approval", "made"]), ends


def merger_and_new_clash(n):
    old, new = f"old{n}.test", f"new{n}.test"
    _, token = add_customer(old, new)
    make(token, {"type": "add_mailbox", "address": f"ann@{old}"})
    ends = race((token, merger(old, new)), (token, {"type": "add_mailbox", "address": f"ann@{new}"}))
    assert ends in (["made", "taken"], ["clashes", "made"]), ends


def two_batches_and_a_reader(n):
    """Both want the last name, so only one is made. No list of addresses has part of either."""
    domain = f"batch{n}.test"
    _, token = add_customer(domain)
    jobs = [[f"{name}@{domain}" for name in [*(f"{side}{m}" for m in range(100)), "last"]] for side in "ab"]
    batches = [batch([{"type": "add_mailbox", "address": one} for one in job]) for job in jobs]

    def listed():
        return {item["address"] for item in call(token, "/addresses", server=1)[1]["items"]}

    with ThreadPoolExecutor(1) as pool:
        racing, seen = pool.submit(race, *[(token, change) for change in batches]), []
        while not racing.done():
            seen.append(listed())

    ends = racing.result()
    assert sorted(ends) == ["made", "taken"], ends
    made = set(jobs[ends.index("made")])
    assert listed() == made and all(one in (set(), made) for one in seen)


def ring_of_three_customers(n):
    domains = [f"{letter}{n}.test" for letter in "abc"]
    tokens = [add_customer(domain)[1] for domain in domains]
    ends = race(*[(tokens[i], forward(f"x@{domains[i]}", [f"x@{domains[i - 1]}"])) for i in range(3)])
    assert sorted(ends) == ["forwarding_loop", "made", "made"], ends


def every_race():
    for n in range(ROUNDS):
        for scene in [deletion_and_new_alias, merger_and_new_clash, two_batches_and_a_reader, ring_of_three_customers]:
            scene(n)


run(every_race, servers=2)
