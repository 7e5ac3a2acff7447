// The tables.
import server/db
import server/db_rules
import server/idempotency_sql

pub type Migrations {}

// At startup the server runs any of these that it hasn't run before. To change a table, add a step
// at the end, and never edit one that has run. For a rule that spans rows, such as a total, add a
// step from server/db_rules.
pub Migrations is db.Schema {
  steps = [
    // Another app has another id, so neither starts on the other's database. Only change it if you
    // copy this project to begin a new app.
    db.app_id("2d4be5902b0bf80d"),
    idempotency_sql.create_table,
    db.step(
      "create_account",
      """
        create table account (
          id bigserial primary key,
          name text not null,
          role text not null,
          token_hash bytea unique);
        insert into account (name, role) values ('admin', 'admin')
        """,
    ),
    // `home` is the domain that has this one's entries: itself, or the one that it was merged into.
    // It's null while the domain is only granted, and its owner hasn't added it.
    db.step(
      "create_domain",
      """
        create table domain (
          name text primary key check (name = lower(name)),
          account_id bigint not null references account,
          home text,
          unique (account_id, name),
          foreign key (account_id, home) references domain (account_id, name))
        """,
    ),
    db.step(
      "create_entry",
      """
        alter table account add column mailboxes_made bigint not null default 0;
        create table entry (
          account_id bigint not null references account,
          domain text not null,
          name text not null check (name = lower(name)),
          kind text not null check (kind in ('mailbox', 'forward', 'deleted_mailbox')),
          mailbox bigint check ((mailbox is not null) = (kind = 'mailbox')),
          targets text[] not null check ((cardinality(targets) > 0) = (kind = 'forward')),
          is_reserved boolean not null check (is_reserved or kind = 'forward'),
          primary key (account_id, domain, name),
          foreign key (account_id, domain) references domain (account_id, name),
          unique (account_id, mailbox) deferrable initially deferred)
        """,
    ),

    // An address that has been a mailbox's keeps its entry, which only moves when its domain is
    // merged.
    db_rules.on_update(
      "reservation_stays",
      "entry",
      """
        not old.is_reserved or (new.is_reserved and new.domain = old.domain and new.name = old.name)
        """,
    ),
    db_rules.on_delete(
      "reservation_only_moves",
      "entry",
      """
        not old.is_reserved or exists (
          select 1 from domain d join entry e on e.account_id = d.account_id and e.domain = d.home
          where d.name = old.domain and e.name = old.name and e.is_reserved)
        """,
    ),

    // Where most accounts are small, Postgres will look an address up in any index that begins with
    // the account, and so read all of a large one. It can't use an index that has only mailboxes.
    db.step(
      "index_only_mailboxes",
      """
        alter table entry drop constraint entry_account_id_mailbox_key,
          add exclude (account_id with =, mailbox with =) where (mailbox is not null)
            deferrable initially deferred
        """,
    ).ignorable(),
  ]
}
