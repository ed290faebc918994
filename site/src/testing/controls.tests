import test_tabs { BrowserTab, css }
import ./driving { inspect }

// Each kind of control that's about one company or contract.
pub type Control = offer | restore | switch | row | name | tank | terms | later

// Brings the control onto the page, and returns it.
pub fn Control.reach(self, tab: BrowserTab) -> Text {
  if self == :restore { tab.click("Atlas Fund has failed") }
  if self is :switch | :terms | :later { inspect(tab, "Northgate Re") }
  match self {
    :offer => "What if it can't pay?"
    :restore => "Restore Atlas Fund"
    :switch => "Mark as failed"
    :row => "Harbor Home has failed"
    :name => css(".resting .name", text: "Atlas Fund")
    :tank => "Inspect Harbor Home"
    :terms => "Edit: Slice from $30M to $130M, with Harbor Home"
    :later => "Move step 1 later"
  }
}
