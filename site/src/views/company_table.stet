import fields
import extra/data_table { Table, column }
import ../marks
import ../model
import ../rules/contracts { CompanyId }
import ../rules/market { Company, policyholders }
import ../rules/money
import ./company_link { CompanyLink }
import ./paging { Paging }

pub data Account is fields.Fields {
  id: CompanyId,
  name: Text,
  received: Int,
  passed_on: Int,
  kept: Int,
  expected: Int,
  has_failed: Bool,
}

fn account_of(company: Company) -> Account {
  Account {
    id: company.id,
    name: company.name,
    received: model.outcome.received(company.id),
    passed_on: model.outcome.passed_on(company.id),
    kept: model.outcome.kept(company.id),
    expected: model.expected.kept(company.id),
    has_failed: model.has_failed(company.id),
  }
}

pub view CompanyTable() {
  live columns = [
    column("name", "Company"),
    column("received", "Receives"),
    column("passed_on", "Passes on"),
    column("kept", "Keeps"),
    column("expected", "Keeps if everyone pays"),
    column("has_failed", "Failed"),
  ]
  live accounts = model.market.companies.map(it => account_of(it))
  live table = data_table.table(@accounts, it => "{it.id}", @columns)

  <Table table={@table} label="Companies">
    view cell(account, field) {
      match field {
        "name" => <CompanyLink id={account.id}/>
        "received" => "{money.exact(account.received)}"
        "passed_on" => "{money.exact(account.passed_on)}"
        "kept" => <b class.danger={account.kept > account.expected}>{money.exact(account.kept)}</b>
        "expected" => "{money.exact(account.expected)}"
        else => if account.id != policyholders {
          <input
            type="checkbox"
            role="switch"
            aria-label="{account.name} has failed"
            checked={account.has_failed}
            on.change={marks.set_failed(account.id, checked)}
          />
        }
      }
    }
  </Table>
  <Paging table={@table}/>
}
