import ./samples { certified, day, fish }

fn window(first: Str, last: Str) -> Window { Window { first: day(first), last: day(last) } }

fn lot_certified(issued: Str, expires: Str) -> Lot {
  Lot.of(certified(fish("rainbow", :sterile), "IPN", issued, expires))
}

test "a window is divided where any source's certificate starts or stops counting" {
  brown = certified(fish("brown", :sterile), "IPN", "2027-01-01", "2028-02-29")
  parts = [lot_certified("2028-02-01", "2028-02-28"), Lot.of(brown)]
  expect window("2028-01-15", "2028-03-15").steady_parts(Lot.mix("Truck", parts)) == [
    window("2028-01-15", "2028-01-31"),
    window("2028-02-01", "2028-02-28"),
    window("2028-02-29", "2028-02-29"),
    window("2028-03-01", "2028-03-15"),
  ]
}

test "a certificate that covers all of the window, or none of it, doesn't divide it" {
  april = window("2027-04-01", "2027-04-30")
  (issued, expires) =
    each(("2027-04-01", "2027-04-30"), ("2027-01-01", "2027-03-31"), ("2027-05-01", "2027-12-31"))

  expect april.steady_parts(lot_certified(issued, expires)) == [april]
}

test "a renewal doesn't divide a window, but another disease's certificate does" {
  source = certified(fish("rainbow", :sterile), "IPN", "2027-01-01", "2027-04-10")
  april = window("2027-04-01", "2027-04-30")
  renewed = certified(source, "IPN", each("2027-04-05", "2027-04-11"), "2027-12-31")
  expect april.steady_parts(Lot.of(renewed)) == [april]
  expect april.steady_parts(Lot.of(certified(source, "VHS", "2027-04-11", "2027-12-31")))
    == [window("2027-04-01", "2027-04-10"), window("2027-04-11", "2027-04-30")]
}

test "a window can start and end where the calendar does" {
  always = window("0000-01-01", "9999-12-31")
  expect always.steady_parts(lot_certified("0000-01-01", "9999-12-31")) == [always]
  expect always.steady_parts(lot_certified("0000-01-02", "9999-12-30")) == [
    window("0000-01-01", "0000-01-01"),
    window("0000-01-02", "9999-12-30"),
    window("9999-12-31", "9999-12-31"),
  ]
}
