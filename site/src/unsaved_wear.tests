import test_tabs { BrowserTab, css, open_tab }
import ./helpers {
  acrid, answer, asked, asks_to_inspect, change_to, dip, flawless, from_memory, pass_over_to,
  record, ticked,
}

with test_tabs

fn says_unsaved(tab: BrowserTab) -> Bool {
  tab.screen().contains("Your changes couldn't be saved on this device.")
}

// A first visit, where she has chosen White and then made ticks that couldn't be saved.
fn open_with_unsaved(ticks: [Str]) -> BrowserTab {
  tab = open_tab("/")
  tab.click("White")
  tab.set_storage_full(true)
  answer(tab, ticks)
  expect says_unsaved(tab)
  tab
}

// Makes room, and opens a second tab.
fn open_beside(first: BrowserTab) -> BrowserTab {
  first.set_storage_full(false)
  open_tab("/")
}

test "after a refused save, a tab takes another's burnt strip, and saves again" {
  first = open_with_unsaved(["On a cool bench"])
  second = open_beside(first)
  answer(second, acrid)
  dip(second)
  expect first.texts(css(".serial")) == ["No. 0002"] and ticked(first).is_empty()
  expect record(first) == ["Strip 1 | Scorching | Not certain | Burnt | Nothing"]
  answer(first, flawless)
  expect asked(first).first() == "How does it melt?" and not says_unsaved(first)
  first.reload()
  expect ticked(first).join(", ") == flawless.join(", ") and ticked(second) == ticked(first)
  expect first.count(css(".lost-slip")) == 0
}

test "after a refused save, a strip that another tab has broken is asked from memory" {
  first = open_with_unsaved(["On a cool bench"])
  second = open_beside(first)
  answer(second, flawless[..7])
  expect ticked(first).join(", ") == flawless[..7].join(", ")
  change_to(first, "Late")
  expect asked(first) == ["How did the coat lie?", from_memory] and asked(second) == asked(first)
}

test "a strip that the dropped work had spoiled is asked from memory, even after an unsaved dip" {
  first = open_with_unsaved(flawless[..7])
  if each(true, false) { dip(first) }
  second = open_beside(first)
  second.click("Milk")
  if each(true, false) { first.reload() }
  expect first.is_checked("Milk") and first.texts(css(".serial")) == ["No. 0001"]
  expect ticked(first).is_empty() and asked(first).last() == from_memory
  expect asked(second) == asked(first)
}

test "another tab's fresh strip is whole, though an unsaved one with its number was spoiled" {
  first = open_with_unsaved(["On a cool bench"])
  dip(first)
  pass_over_to(first, :snap)
  dip(open_beside(first))
  if each(true, false) { first.reload() }
  expect first.texts(css(".serial, .condition")) == ["No. 0002", "still whole"]
  expect asks_to_inspect(first) and first.count(css(".lost-slip")) == 0
}

test "dropped work that spoiled nothing brings no notice, though the strip was already broken" {
  first = open_tab("/")
  answer(first, flawless[..7])
  first.set_storage_full(true)
  first.click("White")
  answer(open_beside(first), ["Sharp snap"])
  expect first.is_checked("Dark") and first.is_visible("Passed")
  expect first.count(css(".lost-slip")) == 0
}

test "a tab that can't save still goes by a bad taste that it didn't hear of" {
  elsewhere = open_tab("/", browser: "other")
  answer(elsewhere, acrid)
  dip(elsewhere)
  tab = open_with_unsaved(["On a cool bench"])
  tab.set_storage_full(false)
  tab.store(:unsent, "test-strip-key", elsewhere.stored(:unsent, "test-strip-key"), is_heard: false)
  tab.set_storage_full(each(true, false))
  tab.click("Milk")
  answer(tab, flawless)
  expect asked(tab).first() == "How does it melt?" and record(tab) == record(elsewhere)
}
