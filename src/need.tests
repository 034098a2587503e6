test "a size is bytes, or has a unit in either case" {
  expect parse("4096") == 4096
  expect parse(each("24K", "24k", "24KiB", "24kib", "24KIB", "024.0K")) == 24 << 10
  expect parse(each("3M", "3mib")) == 3 << 20
  expect parse(each("1.5G", "1.5GiB")) == 3 << 29
  expect parse(each("2t", "2TiB")) == 2 << 40
}

test "a size is rounded up to a whole byte, however many digits it has" {
  expect parse("12.5kib") == 12_800 and parse("0.1M") == 104_858
  expect parse("0.5") == 1 and parse("1.01") == 2
  zeros = "0".repeat(100)
  expect parse("0.{zeros}1") == 1
  expect parse("{zeros}1.{zeros}K") == 1024 and parse("1.{zeros}1K") == 1025
  expect parse("0.{"9".repeat(100)}T") == 1 << 40
}

test "the largest size is 1000000T" {
  expect parse(each("1000000T", "1000000.0T", "1024000000G", "1099511627776000000"))
    == 1_099_511_627_776_000_000
  too_large = each(
    "1000001T",
    "1000000.00000000000000000001T",
    "1099511627776000001",
    "16777217T",
    "9223372036854775807.5",
    "18446744073709551617",
  )

  expect parse(too_large) is none
}

test "zero is refused, and so is anything but a plain decimal number" {
  expect parse(each("0", "0.0", "00K", "0.000TiB")) is none
  expect parse(each("", "K", ".", ".5", "5.", "5.K", "1.2.3", "1..2", "1,5", "1_000")) is none
  expect parse(each("-1", "+1", "1.-5", "1e3", "0x10", " 1", "1 ", "1 K", "1K\n", "１")) is none
}

test "any unit but K, M, G and T, with or without iB, is refused" {
  expect parse(each("10GB", "1B", "1Ki", "1iB", "1P", "1KK", "1K5", "1\u{212a}")) is none
}

test "a fraction matches exact arithmetic" (whole: u16, billionths: u32) {
  fraction = Int(billionths) % 1_000_000_000
  for power, unit in ["", "K", "M", "G", "T"] {
    scaled = (i128(whole) * 1_000_000_000 + fraction) * (1 << (10 * power))
    bytes = Int((scaled + 999_999_999) / 1_000_000_000)
    expect parse("{whole}.{fraction.zero_pad(9)}{unit}") == Need.of(bytes)
  }
}

test "a size begins with a digit, and no text makes the parser panic" (text: Text) {
  expect parse(text) is none or text[0].is_digit()
}
