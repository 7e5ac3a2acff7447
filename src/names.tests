test "a domain is the same in any letter case" {
  expect Domain.read("Example.COM") is some(domain) and "{domain}" == "example.com"
}

test "a domain has no second spelling, and no odd labels" {
  text = each("", "com", "a.com.", ".a.com", "a..com", "-a.com", "a-.com", "a b.com", "bücher.de")
  expect Domain.read(text) is none
}

test "a domain is as long as DNS allows" {
  label = "a".repeat(63)
  expect Domain.read("{label}.{label}.{label}.{"a".repeat(61)}") is not none
  expect Domain.read("{label}.{label}.{label}.{"a".repeat(62)}") is none
  expect Domain.read("{label}a.com") is none
}

test "an address is the same in any letter case" {
  expect Address.read("Ann.O'Hara+Shop@Example.COM") is some(address)
    and "{address}" == "ann.o'hara+shop@example.com"
}

test "an address has one plain name and one domain" {
  text =
    each("ann", "@a.com", "ann@", "a@b@a.com", ".a@a.com", "a..b@a.com", "a*@a.com", " a@a.com")
  expect Address.read(text) is none
  expect Address.read(`"ann"@a.com`) is none and Address.read("é@a.com") is none
  expect Name.read("a".repeat(64)) is not none and Name.read("a".repeat(65)) is none
}
