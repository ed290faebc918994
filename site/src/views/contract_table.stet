import fields
import icons { Icon }
import extra/data_table { Table, actions_column, column }
import ../editing
import ../model
import ../rules/contracts { step_of }
import ../rules/money
import ../rules/settlement { Payment }
import ../wording
import ./paging { Paging }

pub table Status | label: Str      | tone: Literal {
  untouched      | "Owes nothing"  | "muted"
  paying         | "Paying"        | "primary"
  exhausted      | "At its limit"  | "warning"
  broken         | "Seller failed" | "danger"
}

pub data Line is fields.Fields {
  id: Int,
  buyer: Text,
  seller: Text,
  step: Int,
  terms: Text,
  limit: Int?,
  owed: Int,
  paid: Int,
  status: Status,
}

fn line_of(payment: Payment) -> Line {
  contract = payment.contract
  Line {
    id: contract.id,
    buyer: model.market.name(contract.buyer),
    seller: model.market.name(contract.seller),
    step: step_of(contract),
    terms: wording.terms(contract, model.market),
    limit: contract.terms.limit(),
    owed: payment.owed,
    paid: payment.paid,
    status: status_of(payment),
  }
}

fn status_of(payment: Payment) -> Status {
  if model.has_failed(payment.contract.seller) { return :broken }
  if payment.paid == payment.contract.terms.limit() { return :exhausted }
  if payment.paid == 0 { :untouched } else { :paying }
}

fn open_form(id: Int) {
  if model.market.contracts.first_where(it => it.id == id) is some(contract) {
    editing.change_contract(contract)
  }
}

pub view ContractTable() {
  live columns = [
    column("buyer", "Buyer"),
    column("seller", "Seller"),
    column("step", "Step"),
    column("terms", "Terms", sortable: false, cell_class: "wrap"),
    column("limit", "Limit"),
    column("owed", "Owes"),
    column("paid", "Pays"),
    column("status", "Status"),
    actions_column("Edit"),
  ]
  live lines = model.outcome.payments.map(it => line_of(it))
  live table = data_table.table(@lines, it => "{it.id}", @columns)

  <Table table={@table} label="Contracts" empty="There are no contracts yet.">
    view cell(line, field) {
      match field {
        "limit" => "{line.limit.map(it => money.brief(it)) else "None"}"
        "owed" => "{money.exact(line.owed)}"
        "paid" => "{money.exact(line.paid)}"
        "status" => <span class="badge {line.status.tone}">{line.status.label}</span>
        "actions" => {
          <button
            class="ghost icon small"
            aria-label="Edit the contract from {line.buyer} to {line.seller}"
            on.click={open_form(line.id)}
          >
            <Icon name={icons.pencil}/>
          </button>
        }
        else => "{@table.cell_text(line, field)}"
      }
    }
  </Table>
  <Paging table={@table}/>
}
