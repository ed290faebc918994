import ./rules/fixtures { contracts_of, slice }
import ./rules/money { Cents }

fn label_of(from: Cents, to: Cents) -> Text {
  terms_label(contracts_of([(0, 1, slice(from, to))])[0])[0]
}

// The first of these is too thin for the diagram to label.
test label_of {
  999_99, 1000_00  => "$999.99–$1K"
  1, 1000_00       => "$0.01–$1K"
  50_00, 999_99    => "$50–999.99"
  1000_00, 2000_00 => "$1K–2K"
}

// As a person reads "$50–150M": with one dollar sign, a start that has no unit borrows the end's.
fn read_as_a_person(label: Str) -> (Cents?, Cents?) {
  (start, some(end)) = label.cut_text("–") else panic("a slice has two ends")
  is_lent = start[start.size - 1].is_digit() and not end.starts_with("$")
  unit = if is_lent and not end[end.size - 1].is_digit() { end[end.size - 1..] } else { "" }
  (money.read("{start}{unit}"), money.read(end))
}

type Lead = Int where 0 <= it <= 1000

test "a slice's label reads as its two amounts, to three figures" (low: Lead, high: Lead) {
  for low_zeros in 0..12 {
    for high_zeros in 0..12 {
      (from, to) = (low * 10.pow(low_zeros), high * 10.pow(high_zeros))
      if from < to {
        expect read_as_a_person(label_of(from, to)) == (some(from), some(to))
      }
    }
  }
}
