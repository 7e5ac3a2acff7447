// Domain names and mail addresses. Each is lowered as it's read, so that it has only one spelling.

const max_domain_size = 253
const max_label_size = 63
const max_name_size = 64

const label_bytes = ascii_set("abcdefghijklmnopqrstuvwxyz0123456789-")
const name_bytes = ascii_set("abcdefghijklmnopqrstuvwxyz0123456789!#$%&'+-/=?^_`\{|}~")

fn is_label(label: Str) -> Bool {
  1 <= label.size <= max_label_size
    and label.bytes.all(byte => label_bytes.has(byte))
    and not label.starts_with("-")
    and not label.ends_with("-")
}

spec fn is_lowered(spelling: [u8]) -> Bool {
  every byte in spelling { byte is not 'A'..='Z' }
}

pub type Domain { spelling: Text }
  claim is_lowered(@spelling)

pub Domain is Equal, Ordered

pub Domain is Shown {
  fn text(self) -> Text { @spelling }
}

pub Domain is FromText {
  misfit = "must be a domain name, such as example.com"

  fn read(text: Str) -> Domain? {
    spelling = text.lower_ascii()
    if spelling.size > max_domain_size or not spelling.has('.') { return none }
    if not spelling.split('.').all(is_label) { return none }
    Domain { spelling }
  }
}

// The part of an address before the @.
pub type Name { spelling: Text }
  claim is_lowered(@spelling)

// The name `*` stands for each name that has no entry of its own. Its entry is the catch-all.
pub fn Name.unknown() -> Name { Name { spelling: "*" } }

pub fn Name.is_unknown(self) -> Bool { self == Name.unknown() }

pub Name is Equal, Ordered

pub Name is Shown {
  fn text(self) -> Text { @spelling }
}

fn is_atom(atom: Str) -> Bool { atom != "" and atom.bytes.all(byte => name_bytes.has(byte)) }

pub Name is FromText {
  misfit = "must be the part of an address before the @"

  fn read(text: Str) -> Name? {
    if text == "*" { return Name.unknown() }
    spelling = text.lower_ascii()
    if spelling.size > max_name_size or not spelling.split('.').all(is_atom) { return none }
    Name { spelling }
  }
}

pub data Address { name: Name, domain: Domain }

pub fn catch_all_of(domain: Domain) -> Address { Address { name: Name.unknown(), domain } }

pub Address is Ordered

pub Address is Shown {
  fn text(self) -> Text { "{@name}@{@domain}" }
}

pub Address is FromText {
  misfit = "must be a mail address, such as ann@example.com"

  fn read(text: Str) -> Address? {
    (name, domain) = text.cut('@')
    Address { name: try Name.read(name), domain: try Domain.read(try domain) }
  }
}
