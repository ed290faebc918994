// Fails each company by itself, to find the ones that the market can least do without.
import fields
import extra/data_table { Table, column }
import ../model
import ../rules/contracts { CompanyId }
import ../rules/market { Company }
import ../rules/money
import ../rules/reliance { reliance_on }
import ../rules/settlement { settle }
import ../rules/solvency { shortfall, victims }
import ./company_link { CompanyLink }
import ./paging { Paging }

pub data Trial is fields.Fields {
  id: CompanyId,
  name: Text,
  unpaid: Int,
  dependents: Int,
  victims: Text,
}

fn trial_of(company: Company) -> Trial {
  without = settle(model.market, model.scenario.flood, [company.id])
  reliance = reliance_on(company.id, model.expected)
  Trial {
    id: company.id,
    name: company.name,
    unpaid: without.unpaid_by(company.id),
    dependents: reliance.dependents.count(it => it.amount > 0),
    victims: victims(model.market, without, model.expected).map(it => victim_name(it)).join(", "),
  }
}

fn victim_name(company: Company) -> Text {
  note = if shortfall(company, model.expected) > 0 { " (already past)" } else { "" }
  "{company.name}{note}"
}

pub view WeakLinks() {
  live columns = [
    column("name", "If it alone fails"),
    column("unpaid", "Falls back"),
    column("dependents", "Relied on by"),
    column("victims", "Pushed past their capital", sortable: false, cell_class: "wrap"),
  ]
  live trials = model.insurers.map(it => trial_of(it))
  live table = data_table.table(@trials, it => "{it.id}", @columns, default_sort: "-unpaid")

  <Table table={@table} label="Weak links" empty="There are no companies yet.">
    view cell(trial, field) {
      match field {
        "name" => <CompanyLink id={trial.id}/>
        "unpaid" => "{money.exact(trial.unpaid)}"
        "dependents" => "{trial.dependents}"
        else => if trial.victims.is_empty() {
          <span class="muted">"Nobody"</span>
        } else {
          <span class="danger">{trial.victims}</span>
        }
      }
    }
  </Table>
  <Paging table={@table}/>
}
