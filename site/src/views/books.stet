import widgets/tabs { Panel, Tabs }
import ./company_table { CompanyTable }
import ./contract_table { ContractTable }
import ./weak_links { WeakLinks }

table Book   | title: Str {
  companies  | "Companies"
  contracts  | "Contracts"
  weak_links | "Weak links"
}

// The tables that have every figure to the cent.
pub view Books() {
  var open = Book.companies

  <h2>"To the cent"</h2>
  <Tabs id="books" aria-label="Tables" items={Book.all} selected={@open} on.select={@open = value}>
    view label(book) { {book.title} }
  </Tabs>
  <Panel id="books">
    match @open {
      :companies => <CompanyTable/>
      :contracts => <ContractTable/>
      :weak_links => <WeakLinks/>
    }
  </Panel>
}
