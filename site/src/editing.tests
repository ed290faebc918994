import test_tabs { css, open_tab }
import ./testing/driving { inspect }
import ./testing/reading { form_notice }

test "a refusal doesn't carry over to the next form" with test_tabs {
  tab = open_tab("/")
  inspect(tab, "Atlas Fund")
  tab.click("Add company")
  tab.click("Save")
  expect form_notice(tab) == "Give the company a name."
  tab.click("Cancel")
  tab.click(each("Add company", "Add contract", "Hand over its book"))
  expect tab.count(css("form")) == 1 and tab.count(css("form [role=alert]")) == 0
}
