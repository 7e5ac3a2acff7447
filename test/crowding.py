#!/usr/bin/env python3
"""Checks that customers who use the server at the same time don't keep each other from being served."""
from concurrent.futures import ThreadPoolExecutor

from harness import add_customer, approve, fill, long_domain, run, small_changes, timed


def heaviest_merger(word):
    """Rewrites 90,000 targets, and takes 1,000 names from a catch-all of 240."""
    old, new, shop = (long_domain(f"{word}-{part}") for part in ["old", "new", "shop"])
    account, token = add_customer(old, new, shop)

    def members(count, letter, domain):
        return f"array(select lpad(m::text, 64, '{letter}') || '@{domain}' from generate_series(1, {count}) m)"

    fill(account, old, 1000, "lpad(n::text, 64, 'a')", mailbox="n")
    fill(account, new, 1000, "lpad(n::text, 64, 'b')", mailbox="1000 + n")
    fill(account, new, 1, "'*'", targets=members(240, "b", new))
    fill(account, shop, 15000, "lpad(n::text, 64, 'c')", targets=members(6, "a", old))
    fill(account, shop, 1, "'pat'", targets="array['pat@far.test']")
    return token, {"type": "merge", "source": old, "target": new}


def merger_among_small_changes():
    token, merger = heaviest_merger("busy")
    with small_changes("busy"):
        approve("a merger among small changes", token, merger)


def previews_on_one_core():
    """Each transaction sits idle while its core works on the others."""
    mergers = [heaviest_merger(f"core{n}") for n in range(3)]

    def preview(token, merger):
        timed("one of three previews", 200, token, "/previews", {"change": merger})

    with ThreadPoolExecutor(len(mergers)) as pool:
        list(pool.map(preview, *zip(*mergers)))


run(merger_among_small_changes)
run(previews_on_one_core, STET_CORES="1")
