// Numbers as people read them.

// Writes an exact amount, such as $1,234.50.
pub fn money(cents: i128) -> Text {
  require cents >= 0

  "${with_commas(cents / 100)}.{Int(cents % 100).zero_pad(2)}"
}

fn with_commas(n: i128) -> Text {
  if n < 1000 { "{n}" } else { "{with_commas(n / 1000)},{Int(n % 1000).zero_pad(3)}" }
}

expect money(5) == "$0.05"
expect money(100_001_050) == "$1,000,010.50"
expect money(i128(1) << 70) == "$11,805,916,207,174,113,034.24"

// Writes an average to the nearest dollar, such as $1,235.
pub fn dollars(cents: F64) -> Text {
  whole = (cents / 100.0).round().to_int(low: 0) else panic("an average is a fair amount")
  "${whole.with_commas()}"
}

// Writes an average to the nearest cent.
pub fn rounded_money(cents: F64) -> Text {
  money(cents.round().to_int(low: 0) else panic("an average is a fair amount"))
}

expect dollars(123_450.0) == "$1,235"
expect rounded_money(123_449.6) == "$1,234.50"

// Writes how far `cents` is from `base`, such as -5.2%.
pub fn change(cents: i128, base: i128) -> Text {
  if base == 0 { return "n/a" }
  percent = (100.0 * F64((cents - base).abs()) / F64(base)).to_fixed(1)
  if cents < base and percent != "0.0" { "-{percent}%" } else { "+{percent}%" }
}

expect change(948, 1000) == "-5.2%" and change(9999, 10_000) == "+0.0%" and change(7, 0) == "n/a"

// Writes the average of an exact total to the nearest cent, with halves going up.
pub fn average_money(cents: i128, count: i128) -> Text {
  require cents >= 0, count > 0

  money(cents.div_round(count, :half_up) else never)
}

expect average_money(5, 2) == "$0.03" and average_money(9, 4) == "$0.02"
expect average_money((i128(1) << 70) + 1, 2) == "$5,902,958,103,587,056,517.13"

// Writes a share, such as -5.2%, with halves going away from zero.
pub fn percent(part: i128, whole: i128) -> Text {
  require whole >= 0

  if whole == 0 { return "n/a" }
  tenths = (1000 * part).div_round(whole, :half_up) else never
  sign = if tenths < 0 { "-" } else { "" }
  "{sign}{tenths.abs() / 10}.{tenths.abs() % 10}%"
}

expect percent(1, 2000) == "0.1%" and percent(-1, 2000) == "-0.1%" and percent(-7, 0) == "n/a"
expect percent(1, 2001) == "0.0%" and percent(-1, 2001) == "0.0%"
expect percent(3, 3) == "100.0%" and percent(-25, 2) == "-1250.0%"
expect percent(i128(1) << 99, (i128(1000) << 100) + 1) == "0.0%"
