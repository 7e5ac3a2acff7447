#!/usr/bin/env python3
"""Races changes on two real copies of the server, which share one database."""
import json
import os
import subprocess
import time
import urllib.error
import urllib.request
from concurrent.futures import ThreadPoolExecutor

ADMIN = "the-admin-token-for-this-script"
PORTS = [int(os.environ["PORT"]) + n for n in range(2)]
ROUNDS = 50


def call(token, path, body=None, port=PORTS[0]):
    request = urllib.request.Request(
        f"http://127.0.0.1:{port}{path}",
        None if body is None else json.dumps(body).encode(),
        {"authorization": f"Bearer {token}", "content-type": "application/json"},
    )
    try:
        reply = urllib.request.urlopen(request, timeout=60)
    except urllib.error.HTTPError as refusal:
        reply = refusal
    return reply.status, json.loads(reply.read() or "null")


def make(token, change):
    status, reply = call(token, "/changes", {"change": change})
    assert status == 200, reply


def add_customer(*domains):
    account = call(ADMIN, "/accounts", {"name": "a customer", "role": "customer"})[1]["id"]
    token = call(ADMIN, f"/accounts/{account}/token", {})[1]["token"]
    for domain in domains:
        assert call(ADMIN, "/grants", {"domain": domain, "account_id": account})[0] == 204
        make(token, {"type": "add_domain", "domain": domain})
    return token


def forward(address, target):
    return {"type": "set_forward", "address": address, "to": [target]}


def race(*entrants):
    """Previews each (token, change), and then sends them all at once with their approvals.

    Returns "made" or the refusal's code for each. One that's made has to be just as it was shown.
    """
    previews = [call(token, "/previews", {"change": change})[1] for token, change in entrants]

    def send(n):
        (token, change), shown = entrants[n], previews[n]
        body = {"change": change, "approval": shown.pop("approval", None)}
        status, reply = call(token, "/changes", body, PORTS[n % 2])
        if status != 200:
            return reply["code"]
        assert reply == shown, (reply, shown)
        return "made"

    with ThreadPoolExecutor(len(entrants)) as pool:
        return list(pool.map(send, range(len(entrants))))


def deletion_and_new_alias(n):
    token, mailbox = add_customer(f"d{n}.test"), f"ann@d{n}.test"
    make(token, {"type": "add_mailbox", "address": mailbox})
    deletion = {"type": "delete_mailbox", "address": mailbox}
    ends = race((token, deletion), (token, forward(f"sales@d{n}.test", mailbox)))
    assert ends in (["made", "unknown_target"], ["stale_approval", "made"]), ends


def merger_and_new_clash(n):
    old, new = f"old{n}.test", f"new{n}.test"
    token = add_customer(old, new)
    make(token, {"type": "add_mailbox", "address": f"ann@{old}"})
    merger = {"type": "merge", "source": old, "target": new}
    ends = race((token, merger), (token, {"type": "add_mailbox", "address": f"ann@{new}"}))
    assert ends in (["made", "taken"], ["clashes", "made"]), ends


def two_batches_and_a_reader(n):
    """Both want the last name, so only one is made. No list of addresses has part of either."""
    domain = f"batch{n}.test"
    token = add_customer(domain)
    jobs = [[f"{name}@{domain}" for name in [*(f"{side}{m}" for m in range(100)), "last"]] for side in "ab"]
    batches = [{"type": "batch", "changes": [{"type": "add_mailbox", "address": one} for one in job]} for job in jobs]

    def listed():
        return {item["address"] for item in call(token, "/addresses", port=PORTS[1])[1]["items"]}

    with ThreadPoolExecutor(1) as pool:
        racing, seen = pool.submit(race, *[(token, batch) for batch in batches]), []
        while not racing.done():
            seen.append(listed())

    ends = racing.result()
    assert sorted(ends) == ["made", "taken"], ends
    made = set(jobs[ends.index("made")])
    assert listed() == made and all(one in (set(), made) for one in seen)


def ring_of_three_customers(n):
    domains = [f"{letter}{n}.test" for letter in "abc"]
    tokens = [add_customer(domain) for domain in domains]
    ends = race(*[(tokens[i], forward(f"x@{domains[i]}", f"x@{domains[i - 1]}")) for i in range(3)])
    assert sorted(ends) == ["forwarding_loop", "made", "made"], ends


def wait_until_up(port):
    for _ in range(300):
        try:
            return urllib.request.urlopen(f"http://127.0.0.1:{port}/healthz", timeout=5)
        except OSError:
            time.sleep(0.1)
    raise SystemExit("the server didn't start")


servers = [
    subprocess.Popen([os.environ["PROGRAM"]], env={**os.environ, "ADMIN_TOKEN": ADMIN, "PORT": str(port)})
    for port in PORTS
]
try:
    for port in PORTS:
        wait_until_up(port)
    for n in range(ROUNDS):
        for scene in [deletion_and_new_alias, merger_and_new_clash, two_batches_and_a_reader, ring_of_three_customers]:
            scene(n)
finally:
    for server in servers:
        server.terminate()
        server.wait()
