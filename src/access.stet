// Who is calling, and which rows they may reach. A statement takes each table from one of these
// functions, and the library adds the owner's condition, so a handler can't forget it.

import json { Json }
import keys
import sql { Row }
import server/auth
import server/http { SignedIn, Staff }
import server/tables
import server/verbs
import ./names { Domain }
import ./storage { EntryRow }

// ## Callers

// In order of rank, since the library knows a role by its number. The library's Staff are the
// admins. Support can't hand out tokens, or it could approve a change in a customer's name.
pub type Role = customer | support | admin
pub Role is Json
pub Role is Row

const support_rank = 1
expect Int(Role.support) == support_rank

// Support, or an admin.
pub type Support = verbs.HasRole<Text, support_rank>

// The first migration adds this account, which is an admin.
const admin_id: Str = "1"

data TokenOwner is Row { id: Int, role: Role }

// The admin's token is a setting. Every other is stored, as its hash.
pub fn sign_in(request: http.SignInRequest, admin_token: keys.Key) -> auth.SignIn<Text> {
  proof = auth.verify_key("ADMIN_TOKEN", request.bearer(), admin_token) catch e {
    return auth.key_unavailable(e)
  }

  if proof is not none {
    return auth.by_proof_lookup(proof, _ => :found(copy admin_id, Int(Role.admin)))
  }

  auth.by_hash(request.bearer(), hash => {
    owner = Accounts.whole().find_by_token<TokenOwner>("token_hash", hash) else return :unknown
    :found("{owner.id}", Int(owner.role))
  })
}

// ## Tables

pub type Accounts {}

Accounts is tables.OfMember {
  name = "account"
  member_column = "id"
}

pub type Domains {}

Domains is tables.OfMember {
  name = "domain"
  member_column = "account_id"
}

pub type Entries {}

Entries is tables.OfMember {
  name = "entry"
  member_column = "account_id"
}

pub fn own_account(owner: SignedIn<Text>) -> sql.Rows<Accounts> { Accounts.readable(owner.owner()) }

// The one column of an account that its owner may write.
pub fn set_mailboxes_made(owner: SignedIn<Text>, count: Size) -> sql.Statement {
  "update {Accounts.writable(owner.owner())} set mailboxes_made = {count}"
}

pub fn own_domains(owner: SignedIn<Text>) -> sql.Writable<Domains> {
  Domains.writable(owner.owner())
}

pub fn own_entries(owner: SignedIn<Text>) -> sql.Writable<Entries> {
  Entries.writable(owner.owner())
}

pub fn accounts_for_admin(admin: Staff<Text>) -> sql.Writable<Accounts, sql.Everyone> {
  Accounts.whole().for_staff(admin)
}

pub fn domains_for_admin(admin: Staff<Text>) -> sql.Writable<Domains, sql.Everyone> {
  Domains.whole().for_staff(admin)
}

// ## Every customer's routing
// Mail crosses from one customer to another, so traces and loops do too. package.stet lets only
// hosted.stet call these.

pub data HostedDomain is Row { account_id: Int, name: Domain, home: Domain? }
pub data HostedEntry is Row { account_id: Int, entry: EntryRow }

pub fn hosted_domains() -> sql.Rows<HostedDomain> {
  Domains.whole().any_owner_read<HostedDomain>("home is not null")
}

pub fn hosted_entries() -> sql.Rows<HostedEntry> {
  Entries.whole().any_owner_read<HostedEntry>("true")
}
