expect rp(0) == "Rp0"
expect rp(999) == "Rp999"
expect rp(1_250_000) == "Rp1.250.000"

test "an amount can be typed in any of the usual ways" {
  for typed in ["150000", "150.000", "150,000", " Rp150.000 ", "rp. 150.000", "150rb", "150 K"] {
    expect read(typed) == 150_000
  }

  expect read("1,5jt") == 1_500_000
  expect read("1.25 juta") == 1_250_000
  expect read("12,5 ribu") == 12_500
  expect read("0") == 0
  expect read("999.999.999") == max_rupiah
}

test "what isn't plainly whole rupiah is refused" {
  for typed in ["", "Rp", "rb", "12.5", "12,50", "1.000,000", "1000.000", ".500", "1.500rb"] {
    expect read(typed) is none
  }

  for typed in ["-5", "+5", "1e3", "1 000", "1,2,3jt", "1000jt", "1.000.000.000", "9".repeat(30)] {
    expect read(typed) is none
  }
}

test "an amount reads back as it's shown" (amount: Rupiah) {
  expect read(rp(amount)) == amount
  expect read(digits(amount)) == amount
}

// Browsers write rupiah with one after the "Rp", so it comes along when a price is copied.
test "a no-break space counts as a space" {
  for typed in ["Rp\u{a0}150.000", "150.000\u{a0}", "\u{a0}Rp150.000", "150\u{202f}rb"] {
    expect read(typed) == 150_000
  }
}

test "an amount can end as an invoice prints it" {
  for typed in ["Rp 150.000,-", "150000,-", "150.000,00", "150000,00", "150,000"] {
    expect read(typed) == 150_000
  }

  expect read("500,-") == 500
  expect read("1.000,00") == 1000
  for typed in ["150,00", "150.000,50", "150.000,0", "150,000,00", "150rb,-", ",-"] {
    expect read(typed) is none
  }
}

test "each way to write an amount gives just that amount, or is refused" (drawn: Rupiah) {
  for amount in [Int(drawn), 0, 999, 1000, max_rupiah] {
    for prefix in ["", "Rp", "Rp. "] {
      for number in ["{amount}", digits(amount), amount.with_commas()] {
        (typed, has_no_comma) = ("{prefix}{number}", not number.has(','))
        expect read(typed) == amount
        expect read("{typed},-") == if has_no_comma { some(amount) } else { none }
        expect read("{typed},00")
          == if has_no_comma and amount >= 1000 { some(amount) } else { none }
        for ending in [
          ",", ",0", ",01", ",50", ",--", ".-", ".00", "-", " ,-", ",00,-", ",-,00", "rb,-",
          "jt,00", ",-rb",
        ] {
          expect read("{typed}{ending}") is none
        }
      }
    }
  }
}

test "an invoice's ending doesn't stretch the limits, or change what shorthand means" {
  for typed in ["1.000.000.000,-", "1000000000,00", "0150,00", "0.999,00", "15.00,-", "Rp,00"] {
    expect read(typed) is none
  }

  expect read("1,00jt") == 1_000_000
  expect read("1000,00rb") == 1_000_000
}
