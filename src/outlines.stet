// Other customers' forwarding, cut down to what a search for loops needs. It can't say who gets any
// mail, since it leaves out each target that leads to no other entry.
import ./directory { Directory, Entry }
import ./names { Address }

// Every entry of `links` is a forward, even a mailbox's, which has no targets. Each target is the
// key of another entry, or one of the owner's addresses.
pub type Outline { links: Directory = Directory {} }

pub fn Outline.new() -> Outline { Outline {} }

// `stored` has to have every entry that its own entries lead to, outside the owner's domains. A
// domain that's only granted counts as the owner's, since a later change of a batch may add it.
pub fn Outline.add(edit self, stored: Directory, own: Directory) {
  for domain, home in stored.homes { @links.homes[domain] = home }
  for key, entry in stored.entries {
    onward = entry.targets().filter_map(target => {
      if own.homes.has(target.domain) or own.granted.has(target.domain) { return some(target) }
      if stored.hop(target) is :handled_by(next) { some(next) } else { none }
    })

    @links.entries[key] = Entry { ..entry, route: directory.forward_to(onward) }
  }
}

// Returns the key of the entry that handles an address. That's only right for an address whose mail
// has been fetched, or a catch-all could stand in for an entry that hasn't.
pub fn Outline.handler_of(self, address: Address) -> Address? {
  if @links.hop(address) is :handled_by(key) { some(key) } else { none }
}

// Returns where an entry's mail goes next.
pub fn Outline.onward_from(self, key: Address) -> [Address] { @links.entries[key].targets() }

// Returns one directory that has the entries at `keys`, whether they're here or in `own`. Those in
// `first` come first, then the others here, and then the owner's.
pub fn Outline.joined(
  self,
  own: Directory,
  keys: Set<Address>,
  take first: Set<Address>,
) -> Directory {
  var all = Directory { homes: @links.homes }, order = first
  for domain, home in own.homes { all.homes[domain] = home }

  order.extend(@links.entries.keys() + own.entries.keys())
  for key in order {
    if keys.has(key) {
      all.entries[key] = own.entries.get(key) else @links.entries[key]
    }
  }

  all
}
