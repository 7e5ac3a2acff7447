#!/usr/bin/env python3
"""Postgres plans a query for the average account, so this puts large ones among many that are small."""
import largest
from harness import run, sql


def many_small_accounts():
    """The statistics stay as they are, as they do when one account grows in a large table."""
    sql("""
        alter table entry set (autovacuum_enabled = false);
        insert into account select n, 'small', 'customer', null, 1 from generate_series(10001, 30000) n;
        insert into domain select id || '.test', id, id || '.test' from account where name = 'small';
        insert into entry select account_id, name, 'info', 'mailbox', 1, '{}', true from domain;
        analyze""")


run(many_small_accounts, *largest.SCENES)
