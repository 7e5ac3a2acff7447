#!/usr/bin/env python3
"""Checks that customers who use the server at the same time don't keep each other from being served."""
from concurrent.futures import ThreadPoolExecutor

from harness import add_customer, approve, fill, long_domain, merger, numbered, run, small_changes, timed


def heaviest_merger(word):
    """Rewrites 90,000 targets, and takes 1,000 names from a catch-all of 240."""
    old, new, shop = (long_domain(f"{word}-{part}") for part in ["old", "new", "shop"])
    account, token = add_customer(old, new, shop)

    fill(account, old, 1000, "lpad(n::text, 64, 'a')", mailbox="n")
    fill(account, new, 1000, "lpad(n::text, 64, 'b')", mailbox="1000 + n")
    fill(account, new, 1, "'*'", targets=numbered(new, 1, 240, "b"))
    fill(account, shop, 15000, "lpad(n::text, 64, 'c')", targets=numbered(old, 1, 6, "a"))
    fill(account, shop, 1, "'pat'", targets="array['pat@far.test']")
    return token, merger(old, new)


def merger_among_small_changes():
    token, change = heaviest_merger("busy")
    with small_changes("busy"):
        approve("a merger among small changes", token, change)


def previews_on_one_core():
    """Each transaction sits idle while its core works on the others."""
    mergers = [heaviest_merger(f"core{n}") for n in range(3)]

    def preview(token, change):
        timed("one of three previews", 200, token, "/previews", {"change": change})

    with ThreadPoolExecutor(len(mergers)) as pool:
        list(pool.map(preview, *zip(*mergers)))


run(merger_among_small_changes)
run(previews_on_one_core, STET_CORES="1")
