import ./refusals { Reason }
import ./samples { alone, at, directory_of, domain }

fn office() -> Directory {
  directory_of(["new", "old = new", "ann@new #1", "bo@new gone", "sales@new > ann@new"])
}

fn refusal_of(change: Change) -> Reason? {
  _ = change.applied_to(office(), alone) catch refusals.Refusal(refusal) { return refusal.reason }
  none
}

test "only a domain that was granted can be added, and only once" {
  var known = office()
  known.granted.add(domain("shop"))
  added = samples.add_domain("shop").applied_to(known, alone)
  expect added.homes.get(domain("shop")) == domain("shop") and added.granted.is_empty()
  expect refusal_of(samples.add_domain("shop")) == :not_granted
  expect refusal_of(samples.add_domain("old")) == :already_added
}

test "an address is taken in every letter case, and under every merged domain" {
  expect refusal_of(samples.add_mailbox(each("ann@new", "ANN@New", "Ann@old", "Sales@new")))
    == :taken
  expect refusal_of(samples.set_forward("ANN@old", ["pat@far"])) == :taken
}

test "a mailbox has a name in one of the owner's domains" {
  expect refusal_of(samples.add_mailbox("*@new")) == :catch_all_only
  expect refusal_of(samples.add_mailbox("cy@far")) == :unknown_domain
  expect samples.add_mailbox("bo@old").applied_to(office(), alone).entries.get(at("bo@new"))
    == Entry { route: :mailbox(2), is_reserved: true }
}

test "a forward's targets have to be able to take mail" {
  expect refusal_of(samples.set_forward("all@new", [])) == :no_targets
  expect refusal_of(samples.set_forward("all@new", ["*@far"])) == :catch_all_only
  expect refusal_of(samples.set_forward("all@new", [each("bo@new", "typo@old")])) == :unknown_target

  known =
    samples.set_forward("all@old", ["ann@old", "pat@far", "Pat@far"]).applied_to(office(), alone)
  expect known.entries[at("all@new")].targets() == ["ann@old", "pat@far"].map(at)
}

test "removing a forward frees its address, unless that was once a mailbox's" {
  expect not samples.remove_forward("sales@old")
    .applied_to(office(), alone).entries
    .has(at("sales@new"))
  expect refusal_of(samples.remove_forward(each("ann@new", "bo@new", "cy@new"))) == :not_a_forward

  forwarded = samples.set_forward("bo@new", ["ann@new"]).applied_to(office(), alone)
  expect samples.remove_forward("bo@new").applied_to(forwarded, alone) == office()
}

test "a deleted mailbox leaves the lists that have other members" {
  known = samples.set_forward("all@new", ["ann@old", "pat@far"]).applied_to(office(), alone)
  expect samples.delete_mailbox("Ann@old").applied_to(known, alone).entries
    == directory_of([
      "ann@new gone",
      "bo@new gone",
      "sales@new > ann@new",
      "all@new > pat@far",
    ]).entries
}

test "a deleted mailbox can have a successor, and the lists then stay as they are" {
  known = samples.set_forward("all@new", ["ann@old", "pat@far"]).applied_to(office(), alone)
  after = samples.delete_mailbox("ann@new", forward_to: ["sam@far"]).applied_to(known, alone)
  expect directory.changed_keys(known, after) == [at("ann@new")]
  expect after.entries[at("ann@new")]
    == Entry { route: :forward([at("sam@far")]), is_reserved: true }
}

test "only a mailbox can be deleted as one" {
  expect refusal_of(samples.delete_mailbox(each("bo@new", "sales@new", "cy@new"))) == :not_a_mailbox
}
