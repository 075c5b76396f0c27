// Numbers as people read them.

// Writes an exact amount, such as $1,234.50.
pub fn money(cents: i128) -> Text {
  require cents >= 0

  "${with_commas(cents / 100)}.{Int(cents % 100).zero_pad(2)}"
}

fn with_commas(n: i128) -> Text {
  if n < 1000 { "{n}" } else { "{with_commas(n / 1000)},{Int(n % 1000).zero_pad(3)}" }
}

expect money(5) == "$0.05"
expect money(100_001_050) == "$1,000,010.50"
expect money(i128(1) << 70) == "$11,805,916,207,174,113,034.24"
