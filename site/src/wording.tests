import ./rules/fixtures { contracts_of, slice }
import ./rules/money { Cents }

fn label_of(from: Cents, to: Cents) -> Text {
  terms_label(contracts_of([(0, 1, slice(from, to))])[0])[0]
}

// The first of these is too thin for the diagram to label.
test label_of {
  999_99, 1000_00  => "$999.99–$1K"
  1, 1000_00       => "$0.01–$1K"
  50_00, 999_99    => "$50–999.99"
  1000_00, 2000_00 => "$1K–2K"
}
