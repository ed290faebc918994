// The phrases that the page uses for contracts, and for the changes and files that it refuses.
import json
import ./rules/contracts { Contract, step_of }
import ./rules/market { Market, TooMuchCover }
import ./rules/money
import ./rules/scenario { Refusal }

pub fn terms(contract: Contract, market: Market) -> Text {
  earlier = market.covers[contract.buyer].step_before(step_of(contract))
  base = earlier.map(step => " of what step {step} leaves")
  match contract.terms {
    :slice(slice) => {
      part = slice_share(contract).map(it => "{it} of the slice") else "Slice"
      "{part} from {money.brief(slice.from)} to {money.brief(slice.to)}{base else ""}"
    }
    :percentage(percentage) => {
      limit = percentage.limit.map(it => ", up to {money.brief(it)}") else ""
      "{money.percent(percentage.rate)}{base else " of the loss"}{limit}"
    }
  }
}

// Lines that are short enough for the diagram, so amounts are rounded and a percentage's limit is
// left out. There may only be room for the first.
pub fn terms_label(contract: Contract) -> List<Text> {
  :slice(slice) = contract.terms else return [money.percent(contract.terms.rate())]
  range = short_range(slice.from, slice.to)
  if slice_share(contract) is some(share) { ["{share} of slice", range] } else { [range] }
}

fn short_range(from: Int, to: Int) -> Text {
  // A start that has no unit would seem to share the end's, as "$50–150M" does.
  if 0 < from < money.thousand <= to { return "{money.exact(from)}–{money.rounded(to)}" }
  "{money.rounded(from)}–{money.rounded(to).replace("$", "")}"
}

// A slice's share is only worth a mention if it's below 100%.
fn slice_share(contract: Contract) -> Text? {
  rate = contract.terms.rate()
  if contract.terms is :slice(_) and rate < money.whole { money.percent(rate) } else { none }
}

pub fn refusal(reason: Refusal, market: Market) -> Text {
  match reason {
    :circular(circle) => circular(circle.companies.map(id => market.name(id)))
    :too_much_cover(found) => "{too_much_cover(found)}."
    :malformed(_) => "That names a company that isn't in this market."
    :blank_name => "Give the company a name."
    :name_taken(name) => "There's already a company called “{name}”."
    :outdated => "This has been changed in another tab. Cancel, and open it again."
    :missed_change => "Another tab has just changed this market. Check, and try again."
  }
}

pub fn refused_file(reason: Refusal) -> Text {
  not_opened(match reason {
    :circular(_) => "its cover is circular"
    :too_much_cover(found) => too_much_cover(found)
    :name_taken(_) => "two companies have the same name"
    else => not_a_scenario
  })
}

pub fn unreadable_file(error: json.Error) -> Text { not_opened("{not_a_scenario} ({error})") }

const not_a_scenario = "it isn't a flood scenario, or it's damaged"

fn not_opened(reason: Str) -> Text { "That file wasn't opened, because {reason}." }

fn circular(names: [Text]) -> Text {
  if names.size == 2 {
    return "That's circular cover: {names[0]} can't cover itself."
  }

  "That's circular cover: {names[0]} covers {names[1..].join(", which covers ")}."
}

fn too_much_cover(found: TooMuchCover) -> Text {
  (total, from) = (money.percent(found.excess.rate), money.brief(found.excess.from))
  "{found.buyer.name} would have more than 100% cover in step {found.excess.step}: {total} from {from}"
}
