// Admins add accounts, hand out their tokens, and grant domains to customers.
import error
import json { Json }
import sql { Row }
import server/auth
import server/db { Tx }
import server/http { Created, Staff }
import server/row
import server/verbs { Verbs }
import ./access { Role }
import ./names { Domain }

pub fn add_routes(edit router: http.Router<Text>) {
  router.change("POST /accounts", add_account)

  // A token is never stored, so a retry can't be sent the same one. It gets a new one.
  router.change("POST /accounts/:id/token", replace_token, key: :ignored)
  router.change("POST /grants", grant_domain)
  router.change("DELETE /grants/:domain", withdraw_grant)
}

type Name = Text where 1 <= it.char_count() <= 100

data NewAccount is Json { name: Name, role: Role }
data Added is Json, Row { id: Int }

fn add_account(admin: Staff<Text>, edit tx: Tx, new: NewAccount) -> Created<Added> {
  Created(row.required(tx.execute_one<Added>("""
    insert into {access.accounts_for_admin(admin)} (name, role) values ({new.name}, {new.role})
    returning *
    """)))
}

// The account's last token stops working. `must_change` fails with 404 if no row matches.
fn replace_token(admin: Staff<Text>, edit tx: Tx, id: Int) -> http.Response {
  token = auth.new_token()
  tx.must_change(
    "update {access.accounts_for_admin(admin)} set token_hash = {token.hash} where id = {id}"
  )
  http.json_with_token(201, "token", token)
}

data Grant is Json { domain: Domain, account_id: Int }

// A customer can't claim a domain alone, or they could take the mail that others forward to it.
fn grant_domain(admin: Staff<Text>, edit tx: Tx, grant: Grant) {
  role = error.found(
    tx.one<Role>(
      "select role from {access.accounts_for_admin(admin)} where id = {grant.account_id}"
    )
  )
  if role != :customer {
    fail error.conflict("only a customer has domains", code: "not_customer")
  }

  added = tx.execute_and_count("""
    insert into {access.domains_for_admin(admin)} (name, account_id)
    values ({grant.domain}, {grant.account_id})
    on conflict (name) do nothing
    """)
  if added == 0 {
    fail error.conflict("that domain is already granted", code: "taken")
  }
}

// This is for a mistaken grant. Once the owner has added the domain, its mail is theirs to change.
fn withdraw_grant(admin: Staff<Text>, edit tx: Tx, domain: Domain) {
  tx.must_change(
    "delete from {access.domains_for_admin(admin)} where name = {domain} and home is null"
  )
}
