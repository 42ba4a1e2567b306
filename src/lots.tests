import ./samples { certified, day, fish }

test "a certificate covers its first and last days, and only its own disease" {
  source = certified(fish("rainbow", :fertile), "IPN", "2027-03-01", "2027-03-31")
  expect source.is_certified("IPN", day(each("2027-03-01", "2027-03-31")))
  expect not source.is_certified("IPN", day(each("2027-02-28", "2027-04-01", "9999-03-15")))
  expect not source.is_certified("VHS", day("2027-03-15"))
}

test "a renewal counts, but not for the gap before it" {
  renewed = certified(fish("rainbow", :fertile), "IPN", "2027-05-01", "2027-05-31")
  source = certified(renewed, "IPN", "2027-03-01", "2027-03-31")
  expect source.is_certified("IPN", day(each("2027-03-15", "2027-05-15")))
  expect not source.is_certified("IPN", day("2027-04-15"))
}

test "a mix of mixes has each source once" {
  a = fish("a", :fertile)
  b = fish("b", :sterile)
  c = fish("c", :sterile)
  left = Lot.mix("left", [Lot.of(a), Lot.of(b)])
  right = Lot.mix("right", [Lot.of(b), Lot.of(c)])
  expect Lot.mix("all", [left, right]).sources.keys() == [a, b, c]
}

test "sources that share only a name are both kept" {
  sterile = fish("rainbow", :sterile)
  fertile = Source { ..sterile, fertility: :fertile }
  expect Lot.mix("both", [Lot.of(sterile), Lot.of(fertile)]).sources.size == 2
}
