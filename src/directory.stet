// A customer's domains and addresses, and what one step of delivery does with a message.
import ./meaning
import ./names { Address, Domain, Name, catch_all_of }

// A mailbox keeps its number when its address changes, and a customer's are never used again.
pub type MailboxNumber = Int where it >= 1

// An alias is a forward with one target, a list has several, and a catch-all is the forward at `*`.
pub type Route = mailbox(MailboxNumber) | forward(List<Address>) | deleted

pub data Entry {
  route: Route,

  // Whether this address has ever been a mailbox's. If so, it has an entry for good, which keeps
  // its mail out of the catch-all.
  is_reserved: Bool,
}

pub data Directory {
  // Each domain's home, which is itself or the domain that it was merged into.
  homes: Map<Domain, Domain> = Map(),

  // An entry is kept under its address in the home domain.
  entries: Map<Address, Entry> = Map(),

  // The domains that the customer has been granted, and hasn't added yet.
  granted: Set<Domain> = Set(),
  mailboxes_made: Size = 0,
}

// Where mail ends up: in one of the directory's mailboxes, or at an address outside its domains.
pub type Recipient = mailbox(MailboxNumber) | outside(Address)

// What happens to a message next. A case that has an Address names the entry that decided it.
pub type Hop = leaves | bounces | handled_by(Address)

// Returns where an entry for this address is kept, or none if its domain isn't in the directory.
pub fn Directory.key_of(self, address: Address) -> Address? {
  Address { name: address.name, domain: try @homes.get(address.domain) }
}

// Returns the address's own entry, and never the catch-all in its place.
pub fn Directory.entry_of(self, address: Address) -> read Entry? {
  @entries.get(try @key_of(address))
}

pub fn Directory.is_reserved(self, address: Address) -> Bool {
  @entry_of(address) is some(entry) and entry.is_reserved
}

pub fn Directory.hop(self, address: Address) -> Hop {
  key = @key_of(address) else return :leaves
  if @entries.has(key) { return :handled_by(key) }
  catch_all = catch_all_of(key.domain)
  if @entries.has(catch_all) { :handled_by(catch_all) } else { :bounces }
}

// Returns each address that has an entry, under each of the domains that share it.
pub fn Directory.addresses(self) -> Set<Address> {
  claim every address: Address {
    if @entry_of(address) is not none { result.has(address) }
  }

  var found = Set<Address>()
  for domain, home in @homes {
    invariant every address: Address {
      if @entry_of(address) is not none and not _rest.has(address.domain) { found.has(address) }
    }

    found.add_all(@addresses_in(domain, home))
  }

  found
}

fn Directory.addresses_in(self, domain: Domain, home: Domain) -> Set<Address> {
  claim every name: Name {
    if @entries.has(Address { name, domain: home }) { result.has(Address { name, domain }) }
  }

  var found = Set<Address>()
  for key, _ in @entries {
    invariant every name: Name {
      if @entries.has(Address { name, domain: home })
          and not _rest.has(Address { name, domain: home }) {
        found.has(Address { name, domain })
      }
    }

    if key.domain == home { found.add(Address { name: key.name, domain }) }
  }

  found
}

pub fn Entry.targets(self) -> [Address] {
  match @route {
    :forward(targets) => targets
    :mailbox(_) | :deleted => []
  }
}

// A target that's named twice is kept once.
pub fn forward_to(targets: [Address]) -> Route { :forward(Set.of(targets).into_list()) }

// Returns each mailbox's address in its home domain.
pub fn Directory.mailboxes(self) -> Map<MailboxNumber, Address> {
  claim every number, key in result { @entries.get(key)?.route == :mailbox(number) }

  var found = Map<MailboxNumber, Address>()
  for key, entry in @entries {
    if entry.route is :mailbox(number) { found[number] = key }
  }

  found
}

// Returns the mailboxes that some address delivers to.
pub fn Directory.mailboxes_in_reach(self) -> Set<MailboxNumber> {
  claim every number: MailboxNumber { result.has(number) == meaning.has_mailbox(self, number) }

  var found = Set<MailboxNumber>()
  addresses = @addresses()
  for address in addresses {
    invariant every number in found { meaning.has_mailbox(self, number) }
    invariant every done in addresses {
      if not _rest.has(done) and meaning.mailbox_at(self, done) is some(number) {
        found.has(number)
      }
    }

    prove (@entry_of(address)?.route is some(:mailbox(_)))
      == (meaning.mailbox_at(self, address) is not none)
    if @entry_of(address)?.route is some(:mailbox(number)) { found.add(number) }
  }

  found
}

// Returns the keys whose entries were added, removed or changed.
pub fn changed_keys(before: Directory, after: Directory) -> List<Address> {
  claim every key: Address {
    result.has(key) == (before.entries.get(key) != after.entries.get(key))
  }

  keys = Set.of(before.entries.keys() + after.entries.keys()).into_list()
  keys.filter(key => before.entries.get(key) != after.entries.get(key))
}
