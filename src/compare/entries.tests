fn units_of(text: Str, is_percentage: Bool = false) -> i128? {
  (parse(text, is_percentage) else panic("{text} should be readable")).units
}

test "a number is the same however it's written" {
  expect units_of(each("1410", "1410.0", "1,410", "+1,410.000", " 01410 ", "1410.")) == 1410
  expect units_of(each("", "  ", "0", "-0", ".0", "0.00")) == 0
  expect units_of("-1,234,567") == -1_234_567
}

test "an entry keeps its text, unless it's blank" {
  expect parse("1,410.0", false)?.text == "1,410.0"
  expect parse(" ", false)?.text == ""
}

test "only a percentage is rounded" {
  expect units_of(each("4.4", "4.999", "1410.000000000000000000000000000000000000000001")) is none
  expect units_of("9007199254740993") == 9_007_199_254_740_993
}

test "a percentage is rounded to two places, halves up" {
  expect units_of(each("75", "75%", "74.995%", "75.00499999999999999999", "75.0"), true) == 7500
  expect units_of("44.445%", true) == 4445
  expect units_of("33.333333333333336", true) == 3333
  expect units_of("1,200.5%", true) == 120_050
  expect units_of("-0.004", true) == 0 and units_of("-0.005", true) == -1
}

test "a number of any length is readable" {
  is_percentage = each(false, true)
  expect units_of("9".repeat(60), is_percentage) is none
  expect units_of("0".repeat(60), is_percentage) == 0
}

test "anything else is unreadable" {
  text = each(
    "many",
    "NaN",
    "1e3",
    "$5",
    "-",
    ".",
    "%",
    "5%%",
    "--5",
    "-+5",
    "1.2.3",
    "1 410",
    "1_410",
    "٣",
    "44,44",
    "0,125",
    "1,4100",
    "1410,000",
    ",410",
    "1,",
    "1.000,5",
  )

  expect parse(text, each(false, true)) is none
  expect parse("5%", false) is none
}

test "any whole number reads back, with or without commas" (number: Int) {
  expect units_of("{number}") == number and units_of(number.with_commas()) == number
  expect units_of("{number}%", true) == 100 * i128(number)
}

test "no text causes a panic" (text: Text, is_percentage: Bool) { _ = parse(text, is_percentage) }
