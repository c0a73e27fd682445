// Reads one figure as a dashboard exports it. It uses no floats, so no digit is lost.

// `units` is a whole number, or a percentage's hundredths. It's none for a number that no table
// could have, such as 4.4 players, which is readable but never right.
pub data Entry { text: Text, units: i128? }

// Returns none if the text isn't a number.
pub fn parse(text: Str, is_percentage: Bool) -> Entry? {
  if text.is_blank() { return Entry { text: "", units: 0 } }

  signed = if is_percentage { text.trim().trim_suffix("%") } else { text.trim() }
  (grouped, decimals) = (signed.strip_prefix("-") else signed.trim_prefix("+")).cut('.')
  whole = try without_commas(grouped)
  fraction = decimals else ""
  if whole.size + fraction.size == 0 or not (is_digits(whole) and is_digits(fraction)) {
    return none
  }

  size = if is_percentage { hundredths(whole, fraction) } else { exactly(whole, fraction) }
  Entry { text, units: size.map(units => if signed.starts_with("-") { -units } else { units }) }
}

// A comma has to mark thousands. In 44,44 or 0,125 it's a decimal mark, which mustn't be dropped.
fn without_commas(grouped: Str) -> Text? {
  (first, some(rest)) = grouped.cut(',') else return grouped
  if first.size is not 1..=3 or first.starts_with("0") { return none }
  if rest.split(',').all(group => group.size == 3) { grouped.replace(",", "") } else { none }
}

fn is_digits(text: Str) -> Bool { text.bytes.all(byte => byte.is_digit()) }

fn exactly(whole: Str, fraction: Str) -> i128? {
  if fraction.bytes.all(digit => digit == '0') { value_of(whole) } else { none }
}

// Only the third place decides whether to round up, since a half goes up too.
fn hundredths(whole: Str, fraction: Str) -> i128? {
  thousandths = try value_of("{whole}{fraction.first_bytes(3).pad_end(3, '0')}")
  thousandths.div_round(10, :half_up)
}

// Returns none if there are too many digits for an i128, which holds every figure of a table.
fn value_of(digits: Str) -> i128? {
  var value: i128 = 0
  for digit in digits.bytes {
    value = try (try value.checked_mul(10)).checked_add(digit - '0')
  }

  value
}
