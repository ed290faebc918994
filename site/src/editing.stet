// Which form is open. Each holds what it's editing as that was when it opened.
import ./rules/market { Company }

pub type Form = company(Company?)

pub var form: Form? = none

pub fn open(wanted: Form) { @form = wanted }

pub fn close() { @form = none }
