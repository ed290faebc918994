test "amounts are read as people write them" {
  expect read("1250") == 125_000
  expect read(" $1,250.75 ") == 125_075
  expect read(".5") == 50
  expect read("0") == 0
  expect read("40k") == 4_000_000
  expect read("2.5 M") == 250_000_000
  expect read("1.00000000001b") == 100_000_000_001
  expect read("1t") == max_cents
}

test "anything unclear or out of range isn't an amount" {
  typed =
    each("", "$", ".", "m", "-5", "+5", "1.234", "1.2.3", "1,5m", "0,500", "1e6", "1.01t", "é")
  expect read(typed) is none
  expect read("9".repeat(30)) is none
}

test "a rate is above zero, at most 100%, and has up to two decimals" {
  expect read_rate("12.5") == 1250
  expect read_rate("100 %") == 10_000
  expect read_rate("0.01") == 1
  expect read_rate(each("", "%", "0", "100.01", "0.001", "-1", "12,5")) is none
}

test "amounts are written in full or in short" {
  expect exact(5) == "$0.05"
  expect exact(123_456_700) == "$1,234,567.00"
  expect plain(123_456_700) == "$1,234,567"
  expect brief(1_250_000_000) == "$12.5M"
  expect brief(1_250_000_001) == "$12,500,000.01"
  expect rounded(99_999) == "$999.99"
  expect rounded(123_556_700) == "$1.24M"
  expect (rounded(123_499), rounded(123_500)) == ("$1.23K", "$1.24K")
  expect rounded(99_960_000_000) == "$1B"
  expect percent(705) == "7.05%"
}

test "whatever is written without rounding reads back" (cents: Cents, rate: Rate) {
  expect read(exact(cents)) == cents
  expect read(plain(cents)) == cents
  expect read(brief(cents)) == cents
  expect read_rate(percent(rate)) == rate
}
