// Amounts and percentages, as people type and read them. Both are whole numbers underneath, so
// nothing is rounded on the way in.

// A trillion dollars is far beyond any flood, and its cents times a rate still fit in an Int.
pub const max_cents = 100_000_000_000_000
pub const thousand = 100_000
pub const million = 100_000_000

// A rate counts hundredths of a percent, so this is 100%.
pub const whole = 10_000

pub type Cents = Int where 0 <= it <= max_cents
pub type Rate = Int where 1 <= it <= whole

// `zeros` is how many of them follow the 1 when the unit is written in cents.
table Unit  | suffix: Str | zeros: Int {
  trillions | "T"         | 14
  billions  | "B"         | 11
  millions  | "M"         | 8
  thousands | "K"         | 5
}

// Reads "$1,250.75" or "2.5m". A fraction of a cent isn't an amount.
pub fn read(typed: Str) -> Cents? {
  text = typed.trim().upper_ascii()
  number = (text.strip_prefix("$") else text).trim()
  for unit in Unit.all {
    if number.strip_suffix(unit.suffix) is some(count) {
      return Cents.of(try read_scaled(count.trim(), unit.zeros))
    }
  }

  Cents.of(try read_scaled(number, 2))
}

// Reads "12.5" or "12.5%".
pub fn read_rate(typed: Str) -> Rate? {
  text = typed.trim()
  Rate.of(try read_scaled((text.strip_suffix("%") else text).trim(), 2))
}

// Moves a decimal's point right by `places`, which has to leave a whole number.
fn read_scaled(text: Str, places: Int) -> Int? {
  (before, after) = text.cut('.')
  fraction = after else ""
  if before.is_empty() and fraction.is_empty() { return none }
  if fraction.size > places or not has_sound_commas(before) { return none }
  "{before.replace(",", "")}{fraction.pad_end(places, fill: '0')}".parse_digits(10)
}

// Someone who types "1,5" may mean one and a half, so a comma may only come between thousands.
fn has_sound_commas(digits: Str) -> Bool {
  (first, some(rest)) = digits.cut(',') else return true
  1 <= first.size <= 3
    and not first.starts_with("0")
    and rest.split(',').all(group => group.size == 3)
}

// Writes "$1,250.00".
pub fn exact(cents: Int) -> Text {
  require cents >= 0

  "${(cents / 100).with_commas()}.{(cents % 100).zero_pad(2)}"
}

// Writes "$1,250", with cents only if there are some.
pub fn plain(cents: Int) -> Text {
  text = exact(cents)
  text.strip_suffix(".00") else text
}

// Writes "$1.25K" or "$12.5M", rounded to three figures for a label.
pub fn rounded(cents: Int) -> Text {
  if cents < thousand { return plain(cents) }
  precision = 10.pow("{cents}".size - 3)
  brief((cents + precision / 2) / precision * precision)
}

// Writes "$12.5M" if that's exact, and otherwise the whole amount.
pub fn brief(cents: Int) -> Text {
  unit = Unit.all.first_where(it => cents >= 10.pow(it.zeros)) else return plain(cents)
  hundredth = 10.pow(unit.zeros - 2)
  if cents % hundredth != 0 { return plain(cents) }
  "${hundredths(cents / hundredth)}{unit.suffix}"
}

pub fn percent(rate: Int) -> Text { "{hundredths(rate)}%" }

fn hundredths(count: Int) -> Text {
  if count % 100 == 0 { return "{count / 100}" }
  if count % 10 == 0 { return "{count / 100}.{count % 100 / 10}" }
  "{count / 100}.{(count % 100).zero_pad(2)}"
}
