// The phrases that the page uses for contracts.
import ./rules/contracts { Terms }
import ./rules/money

// Short enough for the diagram, so amounts are rounded and a percentage's limit is left out.
pub fn terms_label(terms: Terms) -> Text {
  match terms {
    :share(share) => money.percent(share.rate)
    :slice(slice) => "{money.rounded(slice.from)}–{money.rounded(slice.to).replace("$", "")}"
  }
}
