import ./changes { Change }
import ./samples { alone, at, delete_mailbox, directory_of, merge, remove_forward, set_forward }

fn new_targets_of(change: Change) -> List<Address> {
  before = directory_of([
    "old",
    "new",
    "shop",
    "ann@old #1",
    "*@old > c@far",
    "a@new > n@far",
    "all@shop > ann@old s@far",
    "a@shop > x@far",
  ])
  new_targets(before, change.applied_to(before, alone)).into_list().sorted()
}

test "a forward's new targets don't include those that it had" {
  expect new_targets_of(set_forward("all@shop", ["s@far", "y@far"])) == [at("y@far")]
  expect new_targets_of(each(delete_mailbox("ann@old"), remove_forward("a@shop"))) == []
}

test "a catch-all's targets are new to a name that's removed" {
  before = directory_of(["old", "*@old > c@far", "a@old > x@far"])
  expect new_targets(before, remove_forward("a@old").applied_to(before, alone)).keys()
    == [at("c@far")]
}

test "a merger's new targets are all that its domains have, and those that it rewrites" {
  expect new_targets_of(merge("old", "new")) == ["ann@new", "c@far", "n@far"].map(at)
}
