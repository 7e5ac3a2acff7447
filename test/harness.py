"""Starts the built server for a script, and calls it."""
import itertools
import json
import os
import subprocess
import threading
import time
import urllib.error
import urllib.request
from concurrent.futures import ThreadPoolExecutor
from contextlib import contextmanager

ADMIN = "the-admin-token-for-this-script"


def call(token, path, body=None):
    request = urllib.request.Request(
        os.environ["URL"] + path,
        None if body is None else json.dumps(body).encode(),
        {"authorization": f"Bearer {token}", "content-type": "application/json"},
    )
    try:
        reply = urllib.request.urlopen(request, timeout=60)
    except urllib.error.HTTPError as refusal:
        reply = refusal
    return reply.status, json.loads(reply.read() or "null")


def timed(label, status, token, path, body=None):
    start = time.monotonic()
    got, reply = call(token, path, body)
    print(f"{label}: {time.monotonic() - start:.2f} s", flush=True)
    assert got == status, (label, got, str(reply)[:300])
    return reply


def approve(label, token, change):
    shown = timed(f"preview of {label}", 200, token, "/previews", {"change": change})
    return timed(label, 200, token, "/changes", {"change": change, "approval": shown.get("approval")})


def make(token, change):
    """Makes a change, and approves it if it needs that."""
    status, reply = call(token, "/changes", {"change": change})
    if "approval" in reply:
        status, reply = call(token, "/changes", {"change": change, "approval": reply["approval"]})
    assert status == 200, reply


def forward(address, targets):
    return {"type": "set_forward", "address": address, "to": targets}


def add_customer(*domains, only_granted=()):
    account = call(ADMIN, "/accounts", {"name": "a customer", "role": "customer"})[1]["id"]
    token = call(ADMIN, f"/accounts/{account}/token", {})[1]["token"]
    for domain in [*domains, *only_granted]:
        assert call(ADMIN, "/grants", {"domain": domain, "account_id": account})[0] == 204
    for domain in domains:
        make(token, {"type": "add_domain", "domain": domain})
    return account, token


def sql(statement):
    subprocess.run(["psql", "-qXc", statement, os.environ["DATABASE_URL"]], check=True)


def fill(account, domain, count, name, mailbox="null", targets="'{}'"):
    """Adds an entry for each n in 1..count, faster than a request for each would."""
    kind = "forward" if mailbox == "null" else "mailbox"
    sql(f"""
        insert into entry select {account}, '{domain}', {name}, '{kind}', {mailbox}, {targets},
          {kind == "mailbox"} from generate_series(1, {count}) n;
        update account set mailboxes_made = 100000 where id = {account}""")


def long_domain(word):
    return ".".join(["x" * 63] * 3 + [word.ljust(61, "x")])


@contextmanager
def small_changes(word):
    """Meanwhile, two other customers each add ten forwards a second, and all of those are made."""
    stop = threading.Event()

    def keep_changing(domain, token):
        for n in itertools.count():
            change = forward(f"{n}@{domain}", ["pat@far.test"])
            status, reply = call(token, "/changes", {"change": change})
            assert status == 200, reply
            if stop.wait(0.1):
                return

    domains = [f"{word}{n}.test" for n in range(2)]
    with ThreadPoolExecutor(len(domains)) as pool:
        workers = [pool.submit(keep_changing, domain, add_customer(domain)[1]) for domain in domains]
        try:
            yield
        finally:
            stop.set()
        for worker in workers:
            worker.result()


def wait_until_up():
    for _ in range(300):
        try:
            return urllib.request.urlopen(os.environ["URL"] + "/healthz", timeout=5)
        except OSError:
            time.sleep(0.1)
    raise SystemExit("the server didn't start")


def run(*scenes, **settings):
    server = subprocess.Popen([os.environ["PROGRAM"]], env={**os.environ, "ADMIN_TOKEN": ADMIN, **settings})
    try:
        wait_until_up()
        for scene in scenes:
            scene()
    finally:
        server.terminate()
        server.wait()
