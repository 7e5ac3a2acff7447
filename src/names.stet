// Domain names and mail addresses. Each is lowered as it's read, so that it has only one spelling.

const max_domain_size = 253
const max_label_size = 63

const label_bytes = ascii_set("abcdefghijklmnopqrstuvwxyz0123456789-")

fn is_label(label: Str) -> Bool {
  1 <= label.size <= max_label_size
    and label.bytes.all(byte => label_bytes.has(byte))
    and not label.starts_with("-")
    and not label.ends_with("-")
}

pub type Domain { spelling: Text }

pub Domain is Equal, Ordered

pub Domain is Shown {
  fn text(self) -> Text { @spelling }
}

pub Domain is FromText {
  misfit = "must be a domain name, such as example.com"

  fn read(text: Str) -> Domain? {
    spelling = text.lower_ascii()
    if spelling.size > max_domain_size or not spelling.has('.') { return none }
    if not spelling.split('.').all(is_label) { return none }
    Domain { spelling }
  }
}
