test "a domain is the same in any letter case" {
  expect Domain.read("Example.COM") is some(domain) and "{domain}" == "example.com"
}

test "a domain has no second spelling, and no odd labels" {
  text = each("", "com", "a.com.", ".a.com", "a..com", "-a.com", "a-.com", "a b.com", "bücher.de")
  expect Domain.read(text) is none
}

test "a domain is as long as DNS allows" {
  label = "a".repeat(63)
  expect Domain.read("{label}.{label}.{label}.{"a".repeat(61)}") is not none
  expect Domain.read("{label}.{label}.{label}.{"a".repeat(62)}") is none
  expect Domain.read("{label}a.com") is none
}
