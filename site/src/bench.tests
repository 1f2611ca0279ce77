// Saves that work, and slips that are lost. Those that are refused are in unsaved_work.tests.
import random
import test_tabs { BrowserTab, css, open_tab }
import ./deeds { act, draw_deed }
import ./helpers {
  acrid, alter_save, answer, asked, asks_to_inspect, asks_to_spoil, back_out, change_to, dip,
  flawless, from_memory, pass_over, pass_over_to, plant_save, record, stored_save, ticked,
}

with test_tabs

test "a reload keeps the answers, the chocolate, and the fact that the strip is broken" {
  tab = open_tab("/")
  tab.click("White")
  pass_over_to(tab, :snap)
  change_to(tab, "Fridge or damp air")
  tab.reload()
  expect ticked(tab) == ["Fridge or damp air"] and tab.is_checked("White")
  expect asked(tab) == ["How did the coat lie?", from_memory]
}

test "a fresh strip can be started whatever number was saved" {
  tab = open_tab("/")
  pass_over(tab, 1)
  alter_save(tab, ":1,", ":{Int.max_value()},")
  expect tab.texts(css(".serial")) == ["No. {Int.max_value()}"]
  dip(tab)
  expect ticked(tab).is_empty() and tab.texts(css(".serial")) == ["No. 0001"]
}

test "two tabs share one strip" {
  (first, second) = (open_tab("/"), open_tab("/"))
  pass_over_to(first, :snap)
  change_to(second, "Thin and level")
  expect asked(first).first() == "How did it take the light?"
  expect asked(second) == asked(first)
}

type Damage =
  | mended
  | out_of_order
  | unknown_check
  | unknown_chocolate
  | no_slip
  | cut_short
  | empty

fn damage_saved_text(tab: BrowserTab, damage: Damage) {
  text = stored_save(tab) else panic("nothing was saved")
  damaged: Text = match damage {
    :mended => text.replace("broken", "intact")
    :out_of_order => text.replace("shine", "place")
    :unknown_check => text.replace("coat", "smell")
    :unknown_chocolate => text.replace("dark", "ruby")
    :no_slip => text.replace("slip", "slap")
    :cut_short => text.first_bytes(text.size - 1)
    :empty => ""
  }

  plant_save(tab, damaged)
}

test "a saved slip that can't be read or believed is asked again from memory, and says why" {
  tab = open_tab("/")
  pass_over_to(tab, :snap)
  damage_saved_text(tab, Damage.all[each(0..Damage.all.size)])
  if each(true, false) { tab.reload() }
  expect ticked(tab).is_empty()
  pass_over_to(tab, :shine)
  expect asked(tab) == ["How did it take the light?", from_memory]
  tab.click("White")
  tab.reload()
  expect asked(tab) == ["How did it take the light?", from_memory]
  expect tab.has_text(css(".lost-slip"), "The latest slip couldn't be saved or read.")
  expect tab.texts(css(".condition")) == ["may be broken"]
}

test "a lost slip's strip can't be inspected until she has dipped another" {
  tab = open_tab("/")
  pass_over_to(tab, :snap)
  damage_saved_text(tab, :cut_short)
  back_out(tab)
  expect asked(tab).last() == from_memory and tab.count(css(".lost-slip")) == 1
  dip(tab)
  tab.reload()
  pass_over_to(tab, :shine)
  expect asked(tab).first() == "How does it take the light?"
  expect tab.count(css(".lost-slip")) == 0 and tab.texts(css(".condition")) == ["still whole"]
}

test "a slip that's erased while the page is open doesn't mend the strip" {
  tab = open_tab("/")
  pass_over_to(tab, :snap)
  plant_save(tab, none, is_heard: each(true, false))
  change_to(tab, "Fridge or damp air")
  if each(true, false) { tab.reload() }
  expect asked(tab) == ["How did the coat lie?", from_memory] and tab.count(css(".lost-slip")) == 1
}

test "a first visit isn't taken for a lost slip" {
  tab = open_tab("/")
  if each(true, false) { tab.click("Milk") }
  tab.reload()
  expect tab.count(css(".lost-slip, .from-memory")) == 0
}

test "a lost slip that's erased again is still lost after a reload" {
  tab = open_tab("/")
  pass_over(tab, 1)
  for _ in 0..2 {
    plant_save(tab, none)
    tab.reload()
    expect tab.count(css(".lost-slip")) == 1
  }
}

test "a strip that's broken in one tab stays broken when the other backs out of a fresh one" {
  (first, second) = (open_tab("/"), open_tab("/"))
  second.click("New strip")
  pass_over_to(first, :snap)
  second.click("Keep this slip")
  change_to(second, "Thin and level")
  expect asked(first) == ["How did it take the light?", from_memory]
  expect asked(second) == asked(first)
}

test "a slip that's unreadable or erased loses its record and its doubt, and says so" {
  tab = open_tab("/")
  answer(tab, acrid)
  dip(tab)
  plant_save(tab, each(some("garbled"), none), is_heard: each(true, false))
  answer(tab, flawless)
  tab.reload()
  expect record(tab).is_empty() and tab.is_visible("Passed")
  expect tab.has_text(css(".lost-slip"), "This bowl's record is gone")
}

// The page may only learn of the loss as she dips, which ends the slip's own notice.
test "a record that has been lost says so until she starts a new bowl" {
  tab = open_tab("/")
  answer(tab, acrid)
  plant_save(tab, none, is_heard: false)
  dip(tab)
  expect tab.has_text(css("#this-bowl"), "The earlier record is gone")
  dip(tab, after: "This is a new bowl")
  dip(tab)
  expect record(tab).size == 1 and not tab.screen().contains("record is gone")
}

// This goes only by the words that she's shown, and knows nothing of how wear is kept.
test "whatever she does in two tabs, she's never told to inspect a spoiled strip" {
  set_time_limit(120s)
  (first, second) = (open_tab("/"), open_tab("/"))
  var rng = random.new(each(1, 2, 3, 4)), is_spoiled = false
  for _ in 0..40 {
    deed = draw_deed(edit rng)
    pick = rng.below(100)
    is_lost = deed == :garble or (deed == :erase and stored_save(first) is not none)
    act(if rng.below(2) == 0 { first } else { second }, deed, pick: pick)
    if deed == :dip { is_spoiled = false }
    if is_lost or asks_to_spoil(first) { is_spoiled = true }

    expect asks_to_inspect(first) != is_spoiled
    expect second.texts(css(".method")) == first.texts(css(".method"))
    expect ticked(second) == ticked(first)
  }
}
