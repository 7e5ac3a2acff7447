// The routes that only look: an owner's lists, and traces.
import error
import format
import json { Json }
import server/db { Page, Tx }
import server/http { SignedIn }
import server/owned
import server/verbs { Verbs }
import ./access
import ./hosted
import ./names { Address, Domain }
import ./reports { ShownEntry }
import ./storage { DomainRow, EntryRow }
import ./traces { Trace }

pub fn add_routes(edit router: http.Router<Text>) {
  router.read("GET /domains", list_domains)
  router.read("GET /addresses", list_addresses)
  router.query("GET /traces", trace_own)
  router.query("GET /traces/:address*", trace_own_by_path)
  router.query("GET /support/traces", trace_any)
  router.query("GET /support/traces/:address*", trace_any_by_path)
}

// Reads a list's `after` and `limit` from the query string.
type Paging = owned.Wanted<500>

fn list_domains(owner: SignedIn<Text>, paging: Paging) -> Page<DomainRow> {
  db.page<DomainRow>(access.own_domains(owner), "name", paging.page())
}

data ListedAddress is Json { address: Address, entry: format.Flat<ShownEntry> }

fn list_addresses(owner: SignedIn<Text>, paging: Paging) -> Page<ListedAddress> {
  page = db.page<EntryRow>(access.own_entries(owner), "domain, name", paging.page())
  items = page.items.map(found => ListedAddress {
    address: found.key(),
    entry: format.Flat(reports.show_entry(found.entry())),
  })

  Page { items, next: page.next }
}

// A name may have a slash in it.
fn in_path(sent: http.WithSlashes) -> Traced {
  address = Address.read(sent.text) else fail error.bad_request("that isn't a mail address")
  Traced { address }
}

// No path can hold a name such as a/./b, but a query can.
data Traced is http.Query { address: Address }

// This stops where mail leaves the owner's domains, even for another customer's.
fn trace_own(owner: SignedIn<Text>, edit tx: Tx, traced: Traced) -> Trace {
  known = storage.load(edit tx, owner)
  if not known.homes.has(traced.address.domain) {
    fail error.not_found("this account has no such domain")
  }

  Trace.of(known, traced.address)
}

fn trace_own_by_path(owner: SignedIn<Text>, edit tx: Tx, address: http.WithSlashes) -> Trace {
  trace_own(owner, edit tx, in_path(address))
}

fn trace_any(support: access.Support, edit tx: Tx, traced: Traced) -> Trace {
  hosted.trace(edit tx, support, traced.address)
}

fn trace_any_by_path(support: access.Support, edit tx: Tx, address: http.WithSlashes) -> Trace {
  trace_any(support, edit tx, in_path(address))
}
