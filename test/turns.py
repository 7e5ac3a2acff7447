#!/usr/bin/env python3
"""Checks that one customer's many requests can't take the server from the others."""
import os
import socket
import subprocess
import time
from concurrent.futures import ThreadPoolExecutor

from harness import PORT, add_customer, call, forward, make, run


def flood_from_one_customer():
    """A lock stands in for slow work, so that nothing depends on the machine's speed."""
    (account, token), (_, neighbor) = add_customer("flood.test"), add_customer("near.test")
    psql = subprocess.Popen(
        ["psql", "-qXAt", os.environ["DATABASE_URL"]], stdin=subprocess.PIPE, stdout=subprocess.PIPE, text=True
    )

    def ask(query):
        print(query, file=psql.stdin, flush=True)
        return int(psql.stdout.readline())

    def held():
        return ask("""select count(*) from pg_locks join pg_stat_activity using (pid)
            where not granted and datname = current_database();""")

    def add(n):
        make(token, {"type": "add_mailbox", "address": f"{n}@flood.test"})

    with ThreadPoolExecutor(40) as pool, psql:
        ask(f"begin; select id from account where id = {account} for update;")
        flood = pool.map(add, range(40))
        time.sleep(3)
        assert held() == 2, f"one customer holds {held()} connections"
        make(neighbor, forward("pat@near.test", ["pat@far.test"]))

    assert len(list(flood)) == len(call(token, "/addresses")[1]["items"]) == 40


def stalled_request(token):
    connection = socket.create_connection(("127.0.0.1", PORT))
    head = f"POST /previews HTTP/1.1\r\nhost: localhost\r\nauthorization: Bearer {token}\r\n"
    connection.sendall(f"{head}content-type: application/json\r\ncontent-length: 99\r\n\r\n{{".encode())
    return connection


def no_turn_in_time():
    """Two requests that never finish keep out that account's others, until they end."""
    (_, token), (_, neighbor) = add_customer(), add_customer()
    with stalled_request(token), stalled_request(token):
        time.sleep(2)
        assert call(neighbor, "/domains")[0] == 200
        status, reply = call(token, "/domains")
        assert (status, reply.get("code")) == (429, "busy"), reply
    assert call(token, "/domains")[0] == 200


run(flood_from_one_customer, no_turn_in_time)
