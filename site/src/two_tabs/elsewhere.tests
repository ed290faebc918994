// This folder has all the tests of two tabs. The other tab is a real one, or a write to the storage
// that this tab hears of or sleeps through.
//
//   What she does in this tab                 What the other has done                    Tested in
//   ----------------------------------------------------------------------------------------------
//   Saves or removes a company or a contract  Each change below, heard or slept through  forms
//   Hands over a book                         The same, or handed over that book         forms
//   Edits a company or a contract             Changed that one, or renamed a party       forms
//   Adds a contract                           Added half a circle, or opened a market    forms
//   Sets the flood, undoes or redoes          Saved, heard or slept through              controls
//   Types a flood, and presses a control      Opened a market, slept through             controls
//   Marks or restores a company               Each change below, slept through           controls
//   Reads a program                           Removed its buyer, heard                   controls
//   Swaps steps, or replaces the market       Saved, slept through                       controls
//   Makes changes that can't be saved         Saved, heard or slept through              unsaved
//   Presses "Save this one instead"           Saved before the question, or after it     unsaved
import json
import test_tabs { BrowserTab, open_tab }
import ../examples { Example }
import ../rules/contracts { Contract }
import ../rules/fixtures { percentage }
import ../rules/market { Company }
import ../testing/driving { add_company, start_from }

// The kinds of change that another tab can make.
pub type Elsewhere =
  | new_flood
  | new_company
  | new_contract
  | new_terms
  | harbor_removed
  | harbor_replaced
  | new_market

// What the other tab saves. In the example, Harbor Home is company 3, and its slice is contract 6.
pub fn Elsewhere.saved(self) -> Text {
  var it = examples.river_valley()
  match self {
    :new_flood => it.set_flood(it.flood / 2)
    :new_company => it.companies.push(Company { id: it.new_company_id(), name: "Theirs" })
    :new_contract => {
      it.contracts.push(Contract {
        id: it.new_contract_id(),
        buyer: 3,
        seller: 6,
        terms: percentage(1),
      })
    }
    :new_terms => it.contracts[6].terms = percentage(1)
    :harbor_removed => it.remove_company(it.companies[3])
    :harbor_replaced => it.companies[3].name = "Theirs"
    :new_market => it = Example.tower.checked().scenario
  }

  json.encode(it)
}

// It has saved a market whose only company is Mine.
pub fn open_tab_with_mine() -> BrowserTab {
  tab = open_tab("/")
  start_from(tab, "An empty market")
  add_company(tab, "Mine")
  tab
}
