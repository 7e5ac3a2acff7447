"""What the scripts share. It starts the built server, calls it, and fills its database."""
import itertools
import json
import os
import subprocess
import threading
import time
import urllib.error
import urllib.request
from concurrent.futures import ThreadPoolExecutor
from contextlib import contextmanager

ADMIN = "the-admin-token-for-this-script"
PORT = int(os.environ["PORT"])


# Changes


def forward(address, targets):
    return {"type": "set_forward", "address": address, "to": targets}


def merger(source, target, answers=None):
    change = {"type": "merge", "source": source, "target": target}
    return {**change, "answers": answers} if answers else change


def batch(changes):
    return {"type": "batch", "changes": changes}


# Requests


def call(token, path, body=None, server=0):
    """`server` says which copy to call, if `run` started several."""
    request = urllib.request.Request(
        url_of(server) + path,
        None if body is None else json.dumps(body).encode(),
        {"authorization": f"Bearer {token}", "content-type": "application/json"},
    )
    try:
        reply = urllib.request.urlopen(request, timeout=60)
    except urllib.error.HTTPError as refusal:
        reply = refusal
    return reply.status, json.loads(reply.read() or "null")


def make(token, change, needs_approval=False):
    body = {"change": change}
    if needs_approval:
        body["approval"] = call(token, "/changes", body)[1]["approval"]
    status, reply = call(token, "/changes", body)
    assert status == 200, reply


def add_customer(*domains, only_granted=()):
    account = call(ADMIN, "/accounts", {"name": "a customer", "role": "customer"})[1]["id"]
    token = call(ADMIN, f"/accounts/{account}/token", {})[1]["token"]
    for domain in [*domains, *only_granted]:
        assert call(ADMIN, "/grants", {"domain": domain, "account_id": account})[0] == 204
    for domain in domains:
        make(token, {"type": "add_domain", "domain": domain})
    return account, token


def timed(label, status, token, path, body=None):
    start = time.monotonic()
    got, reply = call(token, path, body)
    print(f"{label}: {time.monotonic() - start:.2f} s", flush=True)
    assert got == status, (label, got, str(reply)[:300])
    return reply


def best_time(label, token, change, tries, path="/previews"):
    """Returns the seconds that the quickest try took, since other scripts share the cores."""
    times = []
    for _ in range(tries):
        start = time.monotonic()
        timed(label, 200, token, path, {"change": change})
        times.append(time.monotonic() - start)
    return min(times)


def approve(label, token, change):
    shown = timed(f"preview of {label}", 200, token, "/previews", {"change": change})
    return timed(label, 200, token, "/changes", {"change": change, "approval": shown.get("approval")})


@contextmanager
def small_changes(word):
    """Meanwhile, two other customers each add ten forwards a second, and all of those are made."""
    stop = threading.Event()

    def keep_changing(domain, token):
        for n in itertools.count():
            change = forward(f"{n}@{domain}", ["pat@far.test"])
            status, reply = call(token, "/changes", {"change": change})
            assert status == 200, reply
            if stop.wait(0.1):
                return

    domains = [f"{word}{n}.test" for n in range(2)]
    with ThreadPoolExecutor(len(domains)) as pool:
        workers = [pool.submit(keep_changing, domain, add_customer(domain)[1]) for domain in domains]
        try:
            yield
        finally:
            stop.set()
        for worker in workers:
            worker.result()


# Large accounts


def sql(statement):
    subprocess.run(["psql", "-qXc", statement, os.environ["DATABASE_URL"]], check=True)


def fill(account, domain, count, name, mailbox="null", targets="'{}'"):
    """Adds an entry for each n in 1..count, faster than a request for each would."""
    kind = "forward" if mailbox == "null" else "mailbox"
    sql(f"""
        insert into entry select {account}, '{domain}', {name}, '{kind}', {mailbox}, {targets},
          {kind == "mailbox"} from generate_series(1, {count}) n;
        update account set mailboxes_made = 100000 where id = {account}""")


def long_domain(word):
    return ".".join(["x" * 63] * 3 + [word.ljust(61, "x")])


def numbered(domain, first, last, padding=None):
    """SQL for the addresses whose names are `first` to `last`. With `padding`, each name is as long as it can be."""
    name = f"lpad(m::text, 64, '{padding}')" if padding else "m"
    return f"array(select {name} || '@{domain}' from generate_series({first}, {last}) m)"


# The server


def url_of(server):
    return f"http://127.0.0.1:{PORT + server}"


def wait_until_up(server):
    for _ in range(300):
        try:
            return urllib.request.urlopen(url_of(server) + "/healthz", timeout=5)
        except OSError:
            time.sleep(0.1)
    raise SystemExit("the server didn't start")


def run(*scenes, servers=1, **settings):
    """Plays the scenes in order. The servers share one database."""
    env = {**os.environ, "ADMIN_TOKEN": ADMIN, **settings}
    processes = [subprocess.Popen([os.environ["PROGRAM"]], env={**env, "PORT": str(PORT + n)}) for n in range(servers)]
    try:
        for server in range(servers):
            wait_until_up(server)
        for scene in scenes:
            scene()
    finally:
        for process in processes:
            process.terminate()
            process.wait()
