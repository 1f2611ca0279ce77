import random
import test_tabs { BrowserTab, css, open_tab, wait }
import ./helpers {
  acrid, alter_save, answer, asked, asks_to_inspect, asks_to_spoil, change_to, dip, flawless,
  from_memory, pass_over, pass_over_all, pass_over_to, plant_save, record, remove, stored_save,
  streaky, ticked,
}

with test_tabs

test "a reload keeps the answers, the chocolate, and the fact that the strip is broken" {
  tab = open_tab("/")
  tab.click("White")
  pass_over_to(tab, :snap)
  change_to(tab, "Fridge or damp air")
  tab.reload()
  expect ticked(tab) == ["Fridge or damp air"] and tab.is_checked("White")
  expect asked(tab) == ["How did the coat lie?", from_memory]
}

test "a fresh strip gets a blank slip, can be inspected, and is timed" {
  tab = open_tab("/")
  tab.click("Milk")
  pass_over_all(tab)
  tab.click("Test a fresh strip")
  tab.click("I've dipped it")
  expect ticked(tab).is_empty() and tab.is_checked("Milk")
  expect tab.texts(css(".serial")) == ["No. 0002"]
  expect tab.is_focused(css("#check-place"))
  wait(245s)
  expect tab.texts(css("time")) == ["4 minutes ago"]
  pass_over_to(tab, :shine)
  expect asked(tab).first() == "How does it take the light?"
}

test "backing out of a fresh strip keeps the slip" {
  tab = open_tab("/")
  answer(tab, ["On a cool bench"])
  tab.click("New strip")
  tab.click("Keep this slip")
  tab.click("New strip")
  tab.press("escape")
  expect ticked(tab) == ["On a cool bench"] and tab.texts(css(".serial")) == ["No. 0001"]
}

test "a fresh strip can be started whatever number was saved" {
  tab = open_tab("/")
  pass_over(tab, 1)
  alter_save(tab, ":1,", ":{Int.max_value()},")
  expect tab.texts(css(".serial")) == ["No. {Int.max_value()}"]
  tab.click("New strip")
  tab.click("I've dipped it")
  expect ticked(tab).is_empty() and tab.texts(css(".serial")) == ["No. 0001"]
}

test "two tabs share one strip" {
  (first, second) = (open_tab("/"), open_tab("/"))
  pass_over_to(first, :snap)
  change_to(second, "Thin and level")
  expect asked(first).first() == "How did it take the light?"
  expect asked(second) == asked(first)
}

type Damage =
  | mended
  | out_of_order
  | unknown_check
  | unknown_chocolate
  | no_slip
  | cut_short
  | empty

fn damage_saved_text(tab: BrowserTab, damage: Damage) {
  text = stored_save(tab) else panic("nothing was saved")
  damaged: Text = match damage {
    :mended => text.replace("broken", "intact")
    :out_of_order => text.replace("shine", "place")
    :unknown_check => text.replace("coat", "smell")
    :unknown_chocolate => text.replace("dark", "ruby")
    :no_slip => text.replace("slip", "slap")
    :cut_short => text.first_bytes(text.size - 1)
    :empty => ""
  }

  plant_save(tab, damaged)
}

test "a saved slip that can't be read or believed is asked again from memory, and says why" {
  tab = open_tab("/")
  pass_over_to(tab, :snap)
  damage_saved_text(tab, Damage.all[each(0..Damage.all.size)])
  if each(true, false) { tab.reload() }
  expect ticked(tab).is_empty()
  pass_over_to(tab, :shine)
  expect asked(tab) == ["How did it take the light?", from_memory]
  tab.click("White")
  tab.reload()
  expect asked(tab) == ["How did it take the light?", from_memory]
  expect tab.has_text(css(".lost-slip"), "The latest slip couldn't be saved or read.")
  expect tab.texts(css(".condition")) == ["may be broken"]
}

test "a lost slip's strip can't be inspected until she has dipped another" {
  tab = open_tab("/")
  pass_over_to(tab, :snap)
  damage_saved_text(tab, :cut_short)
  tab.click("New strip")
  tab.click("Keep this slip")
  expect asked(tab).last() == from_memory and tab.count(css(".lost-slip")) == 1
  tab.click("New strip")
  tab.click("I've dipped it")
  tab.reload()
  pass_over_to(tab, :shine)
  expect asked(tab).first() == "How does it take the light?"
  expect tab.count(css(".lost-slip")) == 0 and tab.texts(css(".condition")) == ["still whole"]
}

test "a slip that's erased while the page is open doesn't mend the strip" {
  tab = open_tab("/")
  pass_over_to(tab, :snap)
  plant_save(tab, none, is_heard: each(true, false))
  change_to(tab, "Fridge or damp air")
  if each(true, false) { tab.reload() }
  expect asked(tab) == ["How did the coat lie?", from_memory] and tab.count(css(".lost-slip")) == 1
}

test "a first visit isn't taken for a lost slip" {
  tab = open_tab("/")
  if each(true, false) { tab.click("Milk") }
  tab.reload()
  expect tab.count(css(".lost-slip, .from-memory")) == 0
}

test "a lost slip that's erased again is still lost after a reload" {
  tab = open_tab("/")
  pass_over(tab, 1)
  for _ in 0..2 {
    plant_save(tab, none)
    tab.reload()
    expect tab.count(css(".lost-slip")) == 1
  }
}

test "the slip still works when nothing can be saved" {
  tab = open_tab("/")
  tab.set_storage_full(true)
  answer(tab, ["On a cool bench", "Late"])
  expect ticked(tab) == ["On a cool bench", "Late"]
  expect tab.screen().contains("Your changes couldn't be saved on this device.")
}

test "a strip that was broken while saves were refused stays broken after a reload" {
  tab = open_tab("/")
  saved_ticks = each(2, 0)
  pass_over(tab, saved_ticks)
  tab.set_storage_full(true)
  pass_over_to(tab, :snap)
  tab.set_storage_full(each(true, false))
  tab.reload()
  tab.reload()
  expect ticked(tab).size == saved_ticks
  pass_over_to(tab, :shine)
  expect asked(tab) == ["How did it take the light?", from_memory]
  expect tab.count(css(".lost-slip")) == 1
}

test "a whole strip can still be inspected after a refused save and a reload" {
  tab = open_tab("/")
  tab.set_storage_full(true)
  if each(true, false) {
    pass_over_to(tab, :snap)
    act(tab, :dip, 0)
  }

  pass_over_to(tab, :touch)
  tab.reload()
  expect asks_to_inspect(tab) and tab.count(css(".lost-slip, .from-memory")) == 0
}

test "unsaved wear isn't put on a fresh strip that another tab starts" {
  (first, second) = (open_tab("/"), open_tab("/"))
  first.set_storage_full(true)
  pass_over_to(first, :snap)
  first.set_storage_full(false)
  act(second, :dip, 0)
  first.reload()
  expect asks_to_inspect(first) and asks_to_inspect(second)
}

test "unsaved wear outlasts a save that this tab didn't hear of" {
  tab = open_tab("/")
  pass_over_to(tab, :shine)
  tab.set_storage_full(true)
  pass_over_to(tab, :snap)
  tab.set_storage_full(false)
  alter_save(tab, "dark", "milk", is_heard: false)
  change_to(tab, "Thin and level")
  expect asked(tab) == ["How did it take the light?", from_memory]
}

test "a strip that's broken in one tab stays broken when the other backs out of a fresh one" {
  (first, second) = (open_tab("/"), open_tab("/"))
  second.click("New strip")
  pass_over_to(first, :snap)
  second.click("Keep this slip")
  change_to(second, "Thin and level")
  expect asked(first) == ["How did it take the light?", from_memory]
  expect asked(second) == asked(first)
}

test "a slip that's unreadable or erased loses its record and its doubt, and says so" {
  tab = open_tab("/")
  answer(tab, acrid)
  dip(tab)
  plant_save(tab, each(some("garbled"), none), is_heard: each(true, false))
  answer(tab, flawless)
  tab.reload()
  expect record(tab).is_empty() and tab.is_visible("Passed")
  expect tab.has_text(css(".lost-slip"), "This bowl's record is gone")
}

// The page may only learn of the loss as she dips, which ends the slip's own notice.
test "a record that has been lost says so until she starts a new bowl" {
  tab = open_tab("/")
  answer(tab, acrid)
  plant_save(tab, none, is_heard: false)
  dip(tab)
  expect tab.has_text(css("#this-bowl"), "The earlier record is gone")
  dip(tab, after: "This is a new bowl")
  dip(tab)
  expect record(tab).size == 1 and not tab.screen().contains("record is gone")
}

test "a record that was saved outlasts a refused save, and isn't said to be gone" {
  tab = open_tab("/")
  answer(tab, acrid)
  dip(tab)
  tab.set_storage_full(true)
  pass_over_to(tab, :touch)
  expect tab.address() == "/"
  pass_over_to(tab, :snap)
  tab.reload()
  expect record(tab) == ["Strip 1 | Scorching | Not certain | Burnt | Nothing"]
  expect tab.is_visible(css(".lost-slip")) and not tab.screen().contains("record is gone")
}

test "a bad taste that couldn't be saved isn't lost without a notice" {
  tab = open_tab("/")
  dip(tab)
  tab.set_storage_full(true)
  answer(tab, acrid)
  dip(tab)
  dip(tab)
  expect record(tab).size == 3
  tab.reload()
  expect record(tab).size == 1
  expect tab.has_text(css(".lost-slip"), "may be missing its latest strips, and any bad taste")
}

test "an unsaved doubt that a removal has brought back isn't lost without a notice" {
  tab = open_tab("/")
  dip(tab)
  tab.set_storage_full(true)
  for ticks in [acrid[..], streaky[..]] {
    answer(tab, ticks)
    dip(tab)
  }

  remove(tab, 3)
  tab.reload()
  expect record(tab).size == 1
  expect tab.has_text(css(".lost-slip"), "may be missing its latest strips, and any bad taste")
}

test "a removal that couldn't be saved says so, and doesn't mend a spoiled strip" {
  tab = open_tab("/")
  dip(tab)
  answer(tab, acrid)
  dip(tab)
  tab.set_storage_full(true)
  pass_over_to(tab, :snap)
  remove(tab, 1)
  expect record(tab).size == 1
  expect tab.screen().contains("Your changes couldn't be saved on this device.")
  tab.reload()
  expect record(tab).size == 2 and asked(tab).last() == from_memory
}

type Deed = go_on | tick_box | choose_milk | reload | back_out | dip | garble | erase

// Half her deeds are to go on, so that she often gets as far as spoiling a strip.
fn draw_deed(edit rng: random.Rng) -> Deed {
  if rng.below(2) == 0 { Deed.go_on } else { Deed.all[rng.below(Deed.all.size)] }
}

fn act(tab: BrowserTab, deed: Deed, pick: Int) {
  match deed {
    :go_on => for _ in 0..4 {
      if not asked(tab).is_empty() { pass_over(tab, 1) }
    }
    :tick_box => {
      labels = tab.texts(css(".signs b"))
      change_to(tab, labels[pick % labels.size])
    }
    :choose_milk => tab.click("Milk")
    :reload => tab.reload()
    :back_out | :dip => {
      tab.click("New strip")
      tab.click(if deed == :dip { "I've dipped it" } else { "Keep this slip" })
    }
    :garble => plant_save(tab, "garbled")
    :erase => plant_save(tab, none)
  }
}

// This goes only by the words that she's shown, and knows nothing of how wear is kept.
test "whatever she does in two tabs, she's never told to inspect a spoiled strip" {
  set_time_limit(120s)
  (first, second) = (open_tab("/"), open_tab("/"))
  var rng = random.new(each(1, 2, 3, 4)), is_spoiled = false
  for _ in 0..40 {
    deed = draw_deed(edit rng)
    pick = rng.below(100)
    is_lost = deed == :garble or (deed == :erase and stored_save(first) is not none)
    act(if rng.below(2) == 0 { first } else { second }, deed, pick)
    if deed == :dip { is_spoiled = false }
    if is_lost or asks_to_spoil(first) { is_spoiled = true }

    expect asks_to_inspect(first) != is_spoiled
    expect second.texts(css(".method")) == first.texts(css(".method"))
    expect ticked(second) == ticked(first)
  }
}

test "whichever saves are refused, a tab that has spoiled a strip never asks to inspect it" {
  set_time_limit(120s)
  (tab, other) = (open_tab("/"), open_tab("/"))
  var rng = random.new(each(1, 2, 3, 4)), is_spoiled = false
  for _ in 0..40 {
    tab.set_storage_full(rng.below(3) > 0)
    deed = draw_deed(edit rng)
    act(tab, deed, rng.below(100))
    if deed == :dip {
      is_spoiled = false
      expect asks_to_inspect(tab) and tab.address() == "/"
    }

    if asks_to_spoil(tab) { is_spoiled = true }
    expect not (is_spoiled and asks_to_inspect(tab))

    // Either of these brings back whatever was last saved.
    match rng.below(4) {
      0 => tab.reload()
      1 => other.click(if other.is_checked("White") { "Dark" } else { "White" })
      else => {}
    }

    expect not (is_spoiled and asks_to_inspect(tab))
  }
}
