// Which form is open, and why it was last refused. Each holds what it's editing as that was when it
// opened.
import ./model
import ./rules/contracts { Contract }
import ./rules/draft { ContractDraft }
import ./rules/market { Company }
import ./rules/scenario { NamedContract }

pub type Form =
  | company(Company?)
  | contract(start: ContractDraft, original: NamedContract?)
  | handover(Company)

// What a form says above its buttons.
pub type Notice =
  | preview(Text)     // What saving it would do.
  | unfinished(Text)  // What it still lacks. That's only shown as a mistake once she tries to save.
  | refused(Text)

pub var form: Form? = none

// Why her last press in the open form changed nothing.
pub var refusal: Notice? = none

pub fn add_company() { open(:company(none)) }

pub fn change_company(company: Company) { open(:company(company)) }

pub fn add_contract(buyer: Str = "", seller: Str = "") {
  open(:contract(ContractDraft { buyer, seller }, none))
}

pub fn change_contract(contract: Contract) {
  (buyer, seller) = (model.market.name(contract.buyer), model.market.name(contract.seller))
  original = NamedContract { contract, buyer, seller }
  open(:contract(ContractDraft.of(contract, buyer, seller), original))
}

pub fn hand_over(seller: Company) { open(:handover(seller)) }

pub fn refuse(reason: Str) { @refusal = :refused(reason) }

pub fn clear_refusal() { @refusal = none }

pub fn close() { @form = none }

fn open(next: Form) { (@form, @refusal) = (next, none) }
