// The small office that many scenes start from. Its owner, Ann, has old.test and new.test.
import server/scenarios { TestClient }
import ../changes { Change }
import ../directory { Directory }
import ../main { with_rows }
import ../plain_changes
import ../plain_routing
import ../rows { customer_inserts, expect_stored }
import ../samples { add_mailbox, batch, directory_of, set_forward }
import ./clients { add_customer, make }

const domains: [Str] = ["old", "new"]

fn set_up() -> List<Change> {
  [add_mailbox("ann@old"), add_mailbox("bo@old"), set_forward("sales@old", ["ann@old"])]
}

// Makes the office by requests, and returns Ann.
pub fn add_office() -> TestClient {
  ann = add_customer("ann", domains)
  make(ann, set_up())
  ann
}

// What `add_office` leaves.
pub fn office() -> Directory {
  plain_changes.changed(directory_of(domains), batch(set_up()))
}

// The office, with a forward to Bo's shop.
pub fn office_by_shop() -> Directory {
  plain_changes.changed(office(), set_forward("out@old", ["in@shop"]))
}

fn shop() -> Directory { directory_of(["shop"]) }

// A race is run in more orders if its scene is short, so this starts from rows and not requests.
// Ann is account 2, and has `office_by_shop`. Bo has an empty shop.test.
pub fn with_office_by_shop(scene: fn()) {
  with_rows(customer_inserts(2, "ann", office_by_shop()) + customer_inserts(3, "bo", shop()), scene)
}

// Expects Ann to have `known`, and Bo's shop to be as it was.
pub fn expect_stored_by_shop(known: Directory) {
  expect_stored(plain_routing.joined([known, shop()]))
}
