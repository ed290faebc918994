// Which form is open. Each holds what it's editing as that was when it opened.
import ./model
import ./rules/contracts { Contract }
import ./rules/draft { ContractDraft }
import ./rules/market { Company }
import ./rules/scenario { NamedContract }

pub type Form =
  | company(Company?)
  | contract(start: ContractDraft, original: NamedContract?)
  | handover(Company)

pub var form: Form? = none

pub fn add_company() { @form = :company(none) }

pub fn change_company(company: Company) { @form = :company(company) }

pub fn add_contract(buyer: Str = "", seller: Str = "") {
  @form = :contract(ContractDraft { buyer, seller }, none)
}

pub fn change_contract(contract: Contract) {
  (buyer, seller) = (model.market.name(contract.buyer), model.market.name(contract.seller))
  @form =
    :contract(ContractDraft.of(contract, buyer, seller), NamedContract { contract, buyer, seller })
}

pub fn hand_over(seller: Company) { @form = :handover(seller) }

pub fn close() { @form = none }
