// Steps that the tests of several screens share.
import test_tabs { BrowserTab, css, open_tab, role }
import ../rules/project { Step }

pub fn with_sheet(text: Str) -> BrowserTab {
  tab = open_tab("/")
  tab.paste("Your sheet", text)
  tab.click("Read the sheet")
  tab
}

pub fn with_sample(title: Str, browser: Str = "tab") -> BrowserTab {
  tab = open_tab("/", browser: browser)
  tab.click(title)
  tab
}

// It goes by the step's place in the bar, since a count may follow its name.
pub fn go_to(tab: BrowserTab, step: Step) {
  tab.click(css(".bar [role=tab]:nth-of-type({Int(step) + 1})"))
}

// Goes on from the Columns step, and accepts every table that's found.
pub fn accept_all(tab: BrowserTab) {
  for button in ["Find the tables", "Accept all"] { tab.click(button) }
}

// Does that, and goes on to the Exceptions step.
pub fn at_exceptions(take tab: BrowserTab) -> BrowserTab {
  accept_all(tab)
  tab.click("Check every row")
  tab
}

pub fn shown_cells(tab: BrowserTab) -> List<Text> { tab.texts(css(".cells .value")) }

pub fn pick_column(tab: BrowserTab, field: Str, column: Str) {
  tab.type(field, column)
  tab.click(role(:option, column))
}

pub fn make_table(tab: BrowserTab, key: Str, members: List<Text>, second_key: Str? = none) {
  go_to(tab, :tables)
  tab.click("Make your own")
  pick_column(tab, "Key", key)
  if second_key is some(column) { pick_column(tab, "Key", column) }
  tab.press("tab")
  for member in members { pick_column(tab, "Other columns", member) }
  tab.press("tab")
  tab.click("Make the table")
}

pub fn edit_cell(tab: BrowserTab, row: Int, column: Str, value: Str) {
  tab.click(css("[aria-label='The sheet'] [aria-label='Edit row {row}']"))
  tab.type(column, value)
  tab.click("Save")
}

// One column of the corrected sheet, counting from 1.
pub fn shown_column(tab: BrowserTab, column: Int) -> List<Text> {
  tab.texts(css("[aria-label='The sheet'] td:nth-child({column + 1}) .value"))
}

// At the Exceptions step, with a table that has the key Customer and holds City.
pub fn with_customers(sheet: Str) -> BrowserTab {
  tab = with_sheet(sheet)
  make_table(tab, "customer", ["city"])
  tab.click("Check every row")
  tab
}

pub fn exception_cards(tab: BrowserTab) -> List<Text> { tab.texts(css(".exceptions > li > h2")) }

pub fn look_alike_cards(tab: BrowserTab) -> List<Text> { tab.texts(css(".look-alikes h3")) }

// The places of the cells that have been corrected.
pub fn corrected_cells(tab: BrowserTab) -> List<Text> { tab.texts(css(".corrections small")) }

// The count that each table's "Merge all" gives.
pub fn offers(tab: BrowserTab) -> List<Text> {
  tab.texts(css(".merge-all small")).map(text => Text(text.cut_text(", where").0))
}
