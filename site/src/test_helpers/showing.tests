// Reads back the page's words and figures.
import test_tabs { BrowserTab, css }

// The test fails unless just one element that matches is showing.
fn text_of(tab: BrowserTab, selector: Str) -> Text {
  [text] = tab.texts(css(selector))[..] else panic("There should be one {selector}.")
  text
}

// Track and Height.
pub fn figures_on(tab: BrowserTab) -> List<Text> { tab.texts(css(".tally dd")) }
pub fn track_on(tab: BrowserTab) -> Text { figures_on(tab)[0] }
pub fn height_on(tab: BrowserTab) -> Text { figures_on(tab)[1] }

pub fn clock_on(tab: BrowserTab) -> Text { text_of(tab, ".tally time") }
pub fn advice_on(tab: BrowserTab) -> Text { text_of(tab, ".advice") }
pub fn result_on(tab: BrowserTab) -> Text { text_of(tab, ".ending p") }
pub fn reading_on(tab: BrowserTab) -> Text { text_of(tab, ".reading") }
pub fn legend_on(tab: BrowserTab) -> List<Text> { tab.texts(css(".heights li")) }

// The buttons that are on, in the page's order.
pub fn choices_on(tab: BrowserTab) -> List<Text> { tab.texts(css("[aria-pressed=true]")) }

pub fn wagons_in_view(tab: BrowserTab) -> Int {
  text_of(tab, ".count strong").replace(",", "").to_int() else panic("That isn't a count.")
}

// Opens Crossings, and gives its rows for these crossings, which have to be in order.
pub fn rows_for(tab: BrowserTab, numbers: [Int]) -> List<Text> {
  tab.click("Crossings")
  var rows = List<Text>()
  for number in numbers {
    while not tab.is_visible("Show crossing {number}") { tab.click("Next page") }
    rows += tab.texts(css("tbody tr")).filter(row => row.starts_with("{number} "))
  }

  rows
}
