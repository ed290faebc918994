// A contract as it's being typed.
import ./contracts { CompanyId, Contract, Percentage, Slice, Step, Terms }
import ./market { Company }
import ./money { Cents, Rate }

pub type Kind = percentage | slice

// It has the fields of both kinds, so that switching between them loses nothing.
pub data ContractDraft {
  // These are names, since another tab may give an id to a different company while she types.
  buyer: Text = "",
  seller: Text = "",
  kind: Kind = :percentage,
  rate: Text = "",
  limit: Text = "",
  from: Text = "",
  to: Text = "",
  slice_rate: Text = "",
  step: Text = "",
}

pub data Unfinished { advice: Text }

pub fn ContractDraft.of(contract: Contract, buyer: Str, seller: Str) -> ContractDraft {
  common = ContractDraft { buyer, seller, step: contract.step.map(it => "{it}") else "" }
  match contract.terms {
    :percentage(percentage) => ContractDraft {
      ..common,
      rate: money.percent(percentage.rate),
      limit: percentage.limit.map(it => money.brief(it)) else "",
    }
    :slice(slice) => ContractDraft {
      ..common,
      kind: :slice,
      from: money.brief(slice.from),
      to: money.brief(slice.to),
      slice_rate: slice.rate.map(it => money.percent(it)) else "",
    }
  }
}

pub fn ContractDraft.finish(self, id: Int, companies: [Company]) -> Contract {
  claim if succeeds {
    companies.any(it => it.id == result.buyer and it.name == @buyer)
      and companies.any(it => it.id == result.seller and it.name == @seller)
  }

  buyer = id_of(@buyer, companies) else fail Unfinished { advice: "Choose who buys the cover." }
  seller = id_of(@seller, companies) else fail Unfinished { advice: "Choose who sells the cover." }
  terms = if @kind == :percentage { @read_percentage() } else { @read_slice() }
  Contract { id, buyer, seller, terms, step: @read_step() }
}

fn id_of(name: Str, companies: [Company]) -> CompanyId? {
  companies.first_where(it => it.name == name)?.id
}

fn ContractDraft.read_percentage(self) -> Terms {
  rate = rate_of(@rate, "a percentage")
  limit: Cents? = if @limit.is_blank() { none } else { amount(@limit, "the limit") }
  :percentage(Percentage { rate, limit })
}

fn ContractDraft.read_slice(self) -> Terms {
  (from, to) = (amount(@from, "the slice's start"), amount(@to, "the slice's end"))
  if from >= to {
    fail Unfinished { advice: "The slice has to end above where it starts." }
  }

  rate: Rate? = if @slice_rate.is_blank() { none } else { rate_of(@slice_rate, "a share") }
  :slice(Slice { from, to, rate })
}

fn ContractDraft.read_step(self) -> Step? {
  if @step.is_blank() { return none }
  if @step.trim().parse_digits(10) is some(number) and Step.of(number) is some(step) { return step }
  fail Unfinished { advice: "Give the step as a whole number from 1 to 9, or leave it blank." }
}

fn rate_of(typed: Str, what: Str) -> Rate {
  money.read_rate(typed)
    else fail Unfinished { advice: "Give {what} from 0.01 to 100, with up to two decimals." }
}

fn amount(typed: Str, what: Str) -> Cents {
  money.read(typed)
    else fail Unfinished { advice: "Give {what} as an amount up to $1T, such as 50m." }
}
