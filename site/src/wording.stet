// The phrases that the page uses for contracts.
import ./rules/contracts { Contract }
import ./rules/market { Market }
import ./rules/money

pub fn terms(contract: Contract, market: Market) -> Text {
  match contract.terms {
    :slice(slice) => "Slice from {money.brief(slice.from)} to {money.brief(slice.to)}"
    :share(share) => {
      has_slices = market.contracts.any(it => it.buyer == contract.buyer and it.terms is :slice(_))
      base = if has_slices { "what the slices leave" } else { "the loss" }
      limit = share.limit.map(it => ", up to {money.brief(it)}") else ""
      "{money.percent(share.rate)} of {base}{limit}"
    }
  }
}

// Short enough for the diagram, so amounts are rounded and a percentage's limit is left out.
pub fn terms_label(contract: Contract) -> Text {
  match contract.terms {
    :share(share) => money.percent(share.rate)
    :slice(slice) => "{money.rounded(slice.from)}–{money.rounded(slice.to).replace("$", "")}"
  }
}
