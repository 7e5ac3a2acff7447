// Short ways to write a directory in a test. `ann@old` stands for ann@old.test.
import ./directory { Directory, Entry, Route }
import ./names { Address, Domain }

pub fn domain(short: Str) -> Domain { Domain.read("{short}.test") else panic("not a domain") }

pub fn at(short: Str) -> Address { Address.read("{short}.test") else panic("not an address") }

// Each line is one of "old", "old = new", "ann@old #1", "all@old > ann@old bo@far" and "bo@old
// gone".
pub fn directory_of(lines: [Str]) -> Directory {
  var made = Directory {}
  for line in lines {
    words = line.words().list()
    match words {
      [name] => made.homes[domain(name)] = domain(name)
      [name, "=", home] => made.homes[domain(name)] = domain(home)
      [address, "gone"] => made.entries[at(address)] = Entry { route: :deleted, is_reserved: true }
      [address, ">", ..] => {
        made.entries[at(address)] = Entry {
          route: :forward(words[2..].map(at)),
          is_reserved: false,
        }
      }
      [address, number] => {
        route = Route.mailbox(number[1..].to_int() else panic("not a number"))
        made.entries[at(address)] = Entry { route, is_reserved: true }
      }
      else => panic("not a line of a directory")
    }
  }

  made
}
