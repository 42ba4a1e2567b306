import ./samples { certified, day, fish, panics }

test "a certificate covers its first and last days, and only its own disease" {
  source = certified(fish("rainbow", :fertile), "IPN", "2027-03-01", "2027-03-31")
  expect source.is_certified("IPN", day(each("2027-03-01", "2027-03-31")))
  expect not source.is_certified("IPN", day(each("2027-02-28", "2027-04-01", "9999-03-15")))
  expect not source.is_certified("VHS", day("2027-03-15"))
}

test "a renewal counts, but not for the gap before it" {
  renewed = certified(fish("rainbow", :fertile), "IPN", "2027-05-01", "2027-05-31")
  source = certified(renewed, "IPN", "2027-03-01", "2027-03-31")
  expect source.is_certified("IPN", day(each("2027-03-15", "2027-05-15")))
  expect not source.is_certified("IPN", day("2027-04-15"))
}

test "a mix is certified for just the diseases that all its sources are, on that day" {
  rainbow = certified(fish("rainbow", :fertile), "IPN", "2027-03-01", "2027-03-31")
  brown = certified(fish("brown", :sterile), "IPN", "2027-03-15", "2027-04-15")
  sources = [certified(rainbow, "VHS", "2027-01-01", "2027-12-31"), brown]
  mix = Lot.mix("both", sources.map(source => Lot.of(source)))
  expect mix.certified_diseases(day(each("2027-03-15", "2027-03-31"))).keys() == ["IPN"]
  expect mix.certified_diseases(day(each("2027-03-14", "2027-04-01"))).is_empty()
}

test "a mix of mixes has each source once" {
  a = fish("a", :fertile)
  b = fish("b", :sterile)
  c = fish("c", :sterile)
  left = Lot.mix("left", [Lot.of(a), Lot.of(b)])
  right = Lot.mix("right", [Lot.of(b), Lot.of(c)])
  expect Lot.mix("all", [left, right]).sources.keys() == [a, b, c]
}

test "sources with one name are refused, however they differ and however deep they are" {
  sterile = fish("rainbow", :sterile)
  other = each(
    Source { ..sterile, fertility: :fertile },
    certified(sterile, "IPN", "2027-03-01", "2027-03-31"),
  )

  var lot = Lot.of(sterile)
  for depth in 0..each(0..3) {
    lot = Lot.mix("inner", [Lot.of(fish("{depth}", :sterile)), lot])
  }

  expect panics(() => _ = Lot.mix("both", [lot, Lot.of(other)]))
}

test "a mix can't have a rainbow and a brown lot with one name" {
  parts = ["rainbow", "brown"].map(strain => Lot.of(Source { ..fish(strain, :sterile), name: "A" }))
  expect panics(() => _ = Lot.mix("both", parts))
}

test "a mix can't have a blank name" {
  name: Str = each("", " \t\r\n", "\u{a0}")
  parts = [Lot.of(fish("rainbow", :sterile))]
  expect panics(() => _ = Lot.mix(name, parts))
}
