// What stays in the browser of a sheet that has been replaced or forgotten.
import test_tabs { BrowserTab, TabStorageArea, open_tab, role }
import ./helpers { go_to, with_sheet }

with test_tabs

const cards = "Item,Card,Qty\ntea,4111 1111,2\ntea,5500 0000,2"

// The keys, in any of the browser's areas, whose text has a card's number.
fn keys_with_card(tab: BrowserTab) -> List<Text> {
  TabStorageArea.all.flat_map(area => {
    tab.stored_keys(area)
      .filter(key => tab.stored(area, key) is some(text) and text.contains("4111 1111"))
  })
}

test "a sheet that's replaced by a file too large to save doesn't come back" {
  set_time_limit(180s)
  tab = with_sheet(cards)
  for button in ["Leave out Card", "Back"] { tab.click(button) }
  expect keys_with_card(tab) != []

  large = "Item,Note{"\ntea,{"x".repeat(995)}".repeat(6000)}"
  tab.add_file("large.csv", "text/csv", large.bytes)
  tab.drop_files("Your sheet", ["large.csv"])
  tab.click("Replace")
  expect tab.is_visible("large.csv") and tab.has_text(role(:alert), "can't save your work")
  expect keys_with_card(tab) == []

  tab.reload()
  expect tab.is_visible("Read the sheet") and tab.is_disabled(role(:tab, "Columns"))
}

type Save = usual | from_newer_version | damaged
type Ending = replace | forget

test "nothing is left of a sheet, however it was saved and whether or not there's room now" {
  set_time_limit(120s)
  (save, ending, is_full) = (each(Save.all), each(Ending.all), each(false, true))
  tab = with_sheet(cards)
  saved = tab.stored(:local, "project") else panic("it was saved")
  tab.store(:local, "project", match save {
    :usual => saved
    :from_newer_version => saved.replace(`"trims":`, `"novelty":1,"trims":`)
    :damaged => saved.replace(`"trims":true`, `"trims":7`)
  })

  // A damaged save shows no sheet, so there's none to forget until she has opened one.
  tab.reload()
  if save == :damaged and ending == :forget {
    tab.paste("Your sheet", cards)
    tab.click("Read the sheet")
  }

  go_to(tab, :paste)
  expect keys_with_card(tab) != []

  tab.set_storage_full(is_full)
  tab.click(if ending == :replace { "Tea shop orders" } else { "Forget it" })
  expect keys_with_card(tab) == []
  expect tab.is_visible("Check the columns") == (ending == :replace)

  tab.reload()
  expect tab.is_visible("Check the columns") == (ending == :replace and not is_full)
}

test "a second tab lets go of the old sheet too, and doesn't save it again" {
  tab = with_sheet(cards)
  other = open_tab("/")
  expect other.is_visible("Leave out Card")

  tab.click("Back")
  tab.set_storage_full(true)
  tab.click("Tea shop orders")
  tab.set_storage_full(false)
  expect other.is_disabled(role(:tab, "Columns")) and not other.is_visible("Carry on")
  expect tab.is_visible("Leave out Zip") and keys_with_card(tab) == []
}

test "a sheet that's opened again is saved again, and her choice of database stays" {
  tab = with_sheet(cards)
  tab.store(:local, "dialect", `"sqlite"`)
  for button in ["Back", "Read the sheet"] { tab.click(button) }
  tab.reload()
  expect tab.is_visible("Leave out Card") and tab.stored(:local, "dialect") == `"sqlite"`
}
