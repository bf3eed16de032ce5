// What stays in the browser of a sheet that has been replaced or forgotten.
import test_tabs { BrowserTab, TabStorageArea, open_tab, role }
import ./helpers { with_sheet }

with test_tabs

const cards = "Item,Card,Qty\ntea,4111 1111,2\ntea,5500 0000,2"

// The keys, in any of the browser's areas, whose text has a card's number.
fn keys_with_card(tab: BrowserTab) -> List<Text> {
  TabStorageArea.all.flat_map(area => {
    tab.stored_keys(area)
      .filter(key => tab.stored(area, key) is some(text) and text.contains("4111 1111"))
  })
}

test "a sheet that's replaced by a file too large to save doesn't come back" {
  set_time_limit(180s)
  tab = with_sheet(cards)
  for button in ["Leave out Card", "Back"] { tab.click(button) }
  expect keys_with_card(tab) != []

  large = "Item,Note{"\ntea,{"x".repeat(995)}".repeat(6000)}"
  tab.add_file("large.csv", "text/csv", large.bytes)
  tab.drop_files("Your sheet", ["large.csv"])
  tab.click("Replace")
  expect tab.is_visible("large.csv") and tab.has_text(role(:alert), "can't save your work")
  expect keys_with_card(tab) == []

  tab.reload()
  expect tab.is_visible("Read the sheet") and tab.is_disabled(role(:tab, "Columns"))
}
