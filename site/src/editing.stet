// Which form is open. Each holds what it's editing as that was when it opened.
import ./rules/contracts { CompanyId, Contract }
import ./rules/draft { ContractDraft }
import ./rules/market { Company }

pub type Form = company(Company?) | contract(start: ContractDraft, original: Contract?)

pub var form: Form? = none

pub fn add_company() { @form = :company(none) }

pub fn change_company(company: Company) { @form = :company(company) }

pub fn add_contract(buyer: CompanyId? = none, seller: CompanyId? = none) {
  @form = :contract(ContractDraft { buyer, seller }, none)
}

pub fn change_contract(contract: Contract) {
  @form = :contract(ContractDraft.of(contract), contract)
}

pub fn close() { @form = none }
