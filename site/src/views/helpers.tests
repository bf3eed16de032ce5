// Steps that the tests of several screens share.
import test_tabs { BrowserTab, css, open_tab }

pub fn with_sheet(text: Str) -> BrowserTab {
  tab = open_tab("/")
  tab.paste("Your sheet", text)
  tab.click("Read the sheet")
  tab
}

pub fn with_sample(title: Str) -> BrowserTab {
  tab = open_tab("/")
  tab.click(title)
  tab
}

pub fn shown_cells(tab: BrowserTab) -> List<Text> { tab.texts(css(".cells .value")) }
