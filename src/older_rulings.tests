import codec

test "the older fingerprint is the one that older rulings have" {
  document = json.parse(visits.two_readings)

  // This is the SHA-256 of [[[300000000,715000000,4500]],["91.5 0 null"]].
  expect codec.hex(older_fingerprint(visits.read_record(document.root()), document.root()))
    == "d6d6289c7ba02cbd7a78a37f7b475f45bf79c45bfe5b6285c1fc89432dc68439"
}
