// The phrases that the page uses for contracts, and for the changes that it refuses.
import ./rules/contracts { Contract }
import ./rules/market { Market, TooMuchCover }
import ./rules/money
import ./rules/scenario { Refusal }

pub fn terms(contract: Contract, market: Market) -> Text {
  match contract.terms {
    :slice(slice) => "Slice from {money.brief(slice.from)} to {money.brief(slice.to)}"
    :share(share) => {
      has_slices = market.contracts.any(it => it.buyer == contract.buyer and it.terms is :slice(_))
      base = if has_slices { "what the slices leave" } else { "the loss" }
      limit = share.limit.map(it => ", up to {money.brief(it)}") else ""
      "{money.percent(share.rate)} of {base}{limit}"
    }
  }
}

// Short enough for the diagram, so amounts are rounded and a percentage's limit is left out.
pub fn terms_label(contract: Contract) -> Text {
  match contract.terms {
    :share(share) => money.percent(share.rate)
    :slice(slice) => "{money.rounded(slice.from)}–{money.rounded(slice.to).replace("$", "")}"
  }
}

pub fn refusal(reason: Refusal, market: Market) -> Text {
  match reason {
    :circular(circle) => circular(circle.companies.map(id => market.name(id)))
    :too_much_cover(found) => "{too_much_cover(found)}."
    :malformed(_) => "That names a company that isn't in this market."
    :blank_name => "Give the company a name."
    :name_taken(name) => "There's already a company called “{name}”."
    :outdated => "This has been changed in another tab. Cancel, and open it again."
    :missed_change => "Another tab has just changed this market. Check, and try again."
  }
}

fn circular(names: [Text]) -> Text {
  if names.size == 2 {
    return "That's circular cover: {names[0]} can't cover itself."
  }

  "That's circular cover: {names[0]} covers {names[1..].join(", which covers ")}."
}

pub fn too_much_cover(found: TooMuchCover) -> Text {
  (total, from) = (money.percent(found.excess.rate), money.brief(found.excess.from))
  "{found.buyer.name} would have more than 100% cover in step {found.excess.step}: {total} from {from}"
}
