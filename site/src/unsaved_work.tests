// Saves that the browser refuses.
import random
import test_tabs { BrowserTab, css, open_tab }
import ./deeds { Deed, act, draw_deed }
import ./helpers {
  acrid, alter_save, answer, asked, asks_to_inspect, asks_to_spoil, change_to, dip, flawless,
  from_memory, pass_over, pass_over_to, plant_save, record, remove, stored_save, streaky, ticked,
}

with test_tabs

fn says_unsaved(tab: BrowserTab) -> Bool {
  tab.screen().contains("Your changes couldn't be saved on this device.")
}

fn warns_of_taste(tab: BrowserTab) -> Bool {
  tab.count(css(".lost-slip"), showing: "may be missing its latest strips, and any bad taste") == 1
}

fn has_notice(tab: BrowserTab) -> Bool {
  tab.texts(css(".lost-slip strong")) == ["The latest slip couldn't be saved or read."]
}

// A first visit, where she has chosen White and then made ticks that couldn't be saved.
fn open_with_unsaved(ticks: [Str]) -> BrowserTab {
  tab = open_tab("/")
  tab.click("White")
  tab.set_storage_full(true)
  answer(tab, ticks)
  expect says_unsaved(tab)
  tab
}

// Makes room, and opens a second tab.
fn open_beside(first: BrowserTab) -> BrowserTab {
  first.set_storage_full(false)
  open_tab("/")
}

// One tab, whose work is saved later or dropped by a reload.

test "the slip still works when nothing can be saved" {
  tab = open_tab("/")
  tab.set_storage_full(true)
  answer(tab, ["On a cool bench", "Late"])
  expect ticked(tab) == ["On a cool bench", "Late"]
  expect says_unsaved(tab)
}

test "a strip that was broken while saves were refused stays broken after a reload" {
  tab = open_tab("/")
  saved_ticks = each(2, 0)
  pass_over(tab, saved_ticks)
  tab.set_storage_full(true)
  pass_over_to(tab, :snap)
  tab.set_storage_full(each(true, false))
  tab.reload()
  tab.reload()
  expect ticked(tab).size == saved_ticks
  pass_over_to(tab, :shine)
  expect asked(tab) == ["How did it take the light?", from_memory]
  expect tab.count(css(".lost-slip")) == 1
}

test "a whole strip can still be inspected after a refused save and a reload" {
  tab = open_tab("/")
  tab.set_storage_full(true)
  if each(true, false) {
    pass_over_to(tab, :snap)
    dip(tab)
  }

  pass_over_to(tab, :touch)
  tab.reload()
  expect asks_to_inspect(tab) and tab.count(css(".lost-slip, .from-memory")) == 0
}

test "a record that was saved outlasts a refused save, and isn't said to be gone" {
  tab = open_tab("/")
  answer(tab, acrid)
  dip(tab)
  tab.set_storage_full(true)
  pass_over_to(tab, :touch)
  expect tab.address() == "/"
  pass_over_to(tab, :snap)
  tab.reload()
  expect record(tab) == ["Strip 1 | Scorching | Not certain | Burnt | Nothing"]
  expect tab.is_visible(css(".lost-slip")) and not tab.screen().contains("record is gone")
}

test "a bad taste that couldn't be saved isn't lost without a notice" {
  tab = open_tab("/")
  dip(tab)
  tab.set_storage_full(true)
  answer(tab, acrid)
  dip(tab)
  dip(tab)
  expect record(tab).size == 3
  tab.reload()
  expect record(tab).size == 1
  expect tab.has_text(css(".lost-slip"), "may be missing its latest strips, and any bad taste")
}

test "an unsaved doubt that a removal has brought back isn't lost without a notice" {
  tab = open_tab("/")
  dip(tab)
  tab.set_storage_full(true)
  for ticks in [acrid[..], streaky[..]] {
    answer(tab, ticks)
    dip(tab)
  }

  remove(tab, 3)
  tab.reload()
  expect record(tab).size == 1
  expect tab.has_text(css(".lost-slip"), "may be missing its latest strips, and any bad taste")
}

test "a removal that couldn't be saved says so, and doesn't mend a spoiled strip" {
  tab = open_tab("/")
  dip(tab)
  answer(tab, acrid)
  dip(tab)
  tab.set_storage_full(true)
  pass_over_to(tab, :snap)
  remove(tab, 1)
  expect record(tab).size == 1
  expect says_unsaved(tab)
  tab.reload()
  expect record(tab).size == 2 and asked(tab).last() == from_memory
}

test "once there's room, the next change saves the unsaved work too, and its mark goes" {
  tab = open_with_unsaved(acrid)
  expect tab.address() == "/#bad-taste-1"
  tab.set_storage_full(false)
  tab.click("Milk")
  expect tab.address() == "/"
  tab.reload()
  expect ticked(tab).join(", ") == acrid.join(", ")
  expect tab.texts(css(".lost-slip, .condition")) == ["broken and tasted"]
}

test "after a new bowl that couldn't be saved, a reload shows the last bowl with no notice" {
  tab = open_tab("/")
  answer(tab, acrid)
  dip(tab)
  tab.set_storage_full(true)
  dip(tab, after: "This is a new bowl")
  expect tab.texts(css(".serial")) == ["No. 0003"] and record(tab).is_empty()
  tab.reload()
  expect tab.texts(css(".serial, .lost-slip, .condition")) == ["No. 0002", "still whole"]
  expect record(tab) == ["Strip 1 | Scorching | Not certain | Burnt | Nothing"]
}

// Two tabs, where one's save drops the other's work.

test "unsaved wear isn't put on a fresh strip that another tab starts" {
  (first, second) = (open_tab("/"), open_tab("/"))
  first.set_storage_full(true)
  pass_over_to(first, :snap)
  first.set_storage_full(false)
  dip(second)
  first.reload()
  expect asks_to_inspect(first) and asks_to_inspect(second)
}

test "unsaved wear outlasts a save that this tab didn't hear of" {
  tab = open_tab("/")
  pass_over_to(tab, :shine)
  tab.set_storage_full(true)
  pass_over_to(tab, :snap)
  tab.set_storage_full(false)
  alter_save(tab, "dark", "milk", is_heard: false)
  change_to(tab, "Thin and level")
  expect asked(tab) == ["How did it take the light?", from_memory]
}

test "after a refused save, a tab takes another's burnt strip, and saves again" {
  first = open_with_unsaved(["On a cool bench"])
  second = open_beside(first)
  answer(second, acrid)
  dip(second)
  expect first.texts(css(".serial")) == ["No. 0002"] and ticked(first).is_empty()
  expect record(first) == ["Strip 1 | Scorching | Not certain | Burnt | Nothing"]
  answer(first, flawless)
  expect asked(first).first() == "How does it melt?" and not says_unsaved(first)
  first.reload()
  expect ticked(first).join(", ") == flawless.join(", ") and ticked(second) == ticked(first)
  expect first.count(css(".lost-slip")) == 0
}

test "after a refused save, a strip that another tab has broken is asked from memory" {
  first = open_with_unsaved(["On a cool bench"])
  second = open_beside(first)
  answer(second, flawless[..7])
  expect ticked(first).join(", ") == flawless[..7].join(", ")
  change_to(first, "Late")
  expect asked(first) == ["How did the coat lie?", from_memory] and asked(second) == asked(first)
}

test "a strip that the dropped work had spoiled is asked from memory, even after an unsaved dip" {
  first = open_with_unsaved(flawless[..7])
  if each(true, false) { dip(first) }
  second = open_beside(first)
  second.click("Milk")
  if each(true, false) { first.reload() }
  expect first.is_checked("Milk") and first.texts(css(".serial")) == ["No. 0001"]
  expect ticked(first).is_empty() and asked(first).last() == from_memory
  expect asked(second) == asked(first)
}

test "another tab's fresh strip is whole, though an unsaved one with its number was spoiled" {
  first = open_with_unsaved(["On a cool bench"])
  dip(first)
  pass_over_to(first, :snap)
  dip(open_beside(first))
  if each(true, false) { first.reload() }
  expect first.texts(css(".serial, .condition")) == ["No. 0002", "still whole"]
  expect asks_to_inspect(first) and first.count(css(".lost-slip")) == 0
}

test "dropped work that spoiled nothing brings no notice, though the strip was already broken" {
  first = open_tab("/")
  answer(first, flawless[..7])
  first.set_storage_full(true)
  first.click("White")
  answer(open_beside(first), ["Sharp snap"])
  expect first.is_checked("Dark") and first.is_visible("Passed")
  expect first.count(css(".lost-slip")) == 0
}

test "a tab that can't save still goes by a bad taste that it didn't hear of" {
  elsewhere = open_tab("/", browser: "other")
  answer(elsewhere, acrid)
  dip(elsewhere)
  tab = open_with_unsaved(["On a cool bench"])
  tab.set_storage_full(false)
  plant_save(tab, stored_save(elsewhere), is_heard: false)
  tab.set_storage_full(each(true, false))
  tab.click("Milk")
  answer(tab, flawless)
  expect asked(tab).first() == "How does it melt?" and record(tab) == record(elsewhere)
}

test "a bad taste that's dropped for another tab's fresh strip is reported until she dips" {
  first = open_with_unsaved(acrid)
  if each(true, false) { dip(first) }
  dip(open_beside(first))
  expect warns_of_taste(first) and record(first) == ["Strip 1 | Not finished | — | — | Nothing"]
  first.reload()
  expect warns_of_taste(first)
  dip(first)
  expect not warns_of_taste(first) and asks_to_inspect(first)
  first.reload()
  expect not warns_of_taste(first)
}

test "the notice goes when she dips in the other tab, too" {
  first = open_with_unsaved(acrid)
  second = open_beside(first)
  dip(second)
  expect warns_of_taste(second)
  dip(second)
  expect not warns_of_taste(first) and not warns_of_taste(second)
}

test "a dropped bad taste is reported even if a clean melt had followed it" {
  tab = open_with_unsaved(acrid)
  dip(tab)
  answer(tab, streaky)
  dip(tab)
  tab.reload()
  expect warns_of_taste(tab)
}

// The tab only learns of the other's strip when she next uses it, and may still have no room.
test "a bad taste that's dropped for a save that the tab didn't hear of is reported too" {
  elsewhere = open_tab("/", browser: "other")
  dip(elsewhere)
  tab = open_with_unsaved(acrid)
  tab.set_storage_full(false)
  plant_save(tab, stored_save(elsewhere), is_heard: false)
  tab.set_storage_full(each(true, false))
  if each(true, false) { dip(tab) } else { tab.reload() }
  expect warns_of_taste(tab)
  tab.reload()
  expect warns_of_taste(tab)
  dip(tab)
  expect not warns_of_taste(tab) and tab.address() == "/"
}

// That's how a slip comes back after a killed browser, just after the notice was first saved.
test "the notice outlasts a save that never heard of it" {
  elsewhere = open_tab("/", browser: "other")
  dip(elsewhere)
  newer = stored_save(elsewhere)
  tab = open_tab("/")
  plant_save(tab, newer)
  tab.set_storage_full(true)
  answer(tab, acrid)
  tab.set_storage_full(false)
  plant_save(tab, none, is_heard: false)
  tab.reload()
  plant_save(tab, newer)
  expect tab.texts(css(".serial")) == ["No. 0002"] and warns_of_taste(tab)
}

test "a spoiled mark concerns the strips up to its number, and a bad taste's concerns any" {
  first = open_tab("/")
  for _ in 0..2 { dip(first) }
  second = open_tab("/#spoiled-2")
  expect second.texts(css(".serial, .lost-slip, .condition")) == ["No. 0003", "still whole"]
  third = open_tab("/#spoiled-3")
  expect has_notice(third) and has_notice(first) and third.address() == "/"
  expect asked(third) == ["Where did the strip set?", from_memory]
  dip(first)
  expect first.texts(css(".serial, .lost-slip, .condition")) == ["No. 0004", "still whole"]
  fourth = open_tab("/#bad-taste-1")
  expect has_notice(fourth) and fourth.texts(css(".serial")) == ["No. 0004"]
}

// Random runs.

test "whichever saves are refused, a tab that has spoiled a strip never asks to inspect it" {
  set_time_limit(120s)
  (tab, other) = (open_tab("/"), open_tab("/"))
  var rng = random.new(each(1, 2, 3, 4)), is_spoiled = false
  for _ in 0..40 {
    tab.set_storage_full(rng.below(3) > 0)
    deed = draw_deed(edit rng)
    act(tab, deed, pick: rng.below(100))
    if deed == :dip {
      is_spoiled = false
      expect asks_to_inspect(tab) and tab.address() == "/"
    }

    if asks_to_spoil(tab) { is_spoiled = true }
    expect not (is_spoiled and asks_to_inspect(tab))

    // Either of these brings back whatever was last saved.
    match rng.below(4) {
      0 => tab.reload()
      1 => act(other, :switch_chocolate)
      else => {}
    }

    expect not (is_spoiled and asks_to_inspect(tab))
  }
}

// What a tab has done since it last agreed with what's saved. A strip is known by the step at which
// it was dipped, since two can have the same number.
data Notes { strip: Int = -1, spoiled: List<Int> = [] }

fn slip_in(tab: BrowserTab) -> List<Text> {
  tab.texts(css(".serial, .hold, .lost-slip, .method, [aria-pressed=true] b, #this-bowl td"))
}

// This goes only by the words that she's shown, and by whether there was room.
test "whichever saves are refused in two tabs, each save reaches both, and mends no strip" {
  set_time_limit(120s)
  tabs = [open_tab("/"), open_tab("/")]
  var rng = random.new(each(1, 2, 3, 4)), notes = [Notes {}, Notes {}], saved = Notes {}
  for step in 0..30 {
    (acting, is_full) = (rng.below(2), rng.below(3) > 0)
    (tab, other) = (tabs[acting], tabs[1 - acting])
    deed = [Deed.pass_one, :spoil, :dip, :switch_chocolate, :reload][rng.below(5)]
    tab.set_storage_full(is_full)
    act(tab, deed)
    if deed == :dip { notes[acting].strip = step }
    if deed == :reload { notes[acting] = saved }
    if asks_to_spoil(tab) { notes[acting].spoiled.push(notes[acting].strip) }
    if is_full or deed == :reload { continue }

    saved = Notes { strip: notes[acting].strip, spoiled: notes[0].spoiled + notes[1].spoiled }
    notes = [saved, saved]
    expect slip_in(other) == slip_in(tab) and not says_unsaved(tab)
    if saved.spoiled.has(saved.strip) { expect not asks_to_inspect(tab) }
    if deed == :dip { expect asks_to_inspect(tab) }
  }
}

// A tab's latest bad taste: saved or past, not yet saved, or dropped since its last fresh strip.
type Taste = settled | unsaved | dropped

test "however a tab drops an unsaved bad taste, it says so until she starts a fresh strip" {
  set_time_limit(120s)
  tabs = [open_tab("/"), open_tab("/")]
  var rng = random.new(each(1, 2, 3, 4)), tastes = [Taste.settled, :settled]
  var has_unsaved_dip = [false, false]
  for _ in 0..30 {
    (acting, is_full) = (rng.below(2), rng.below(3) > 0)
    (tab, other) = (tabs[acting], 1 - acting)
    deed = [Deed.burn, :burn, :dip, :dip, :switch_chocolate, :reload][rng.below(6)]
    (stored, ticks) = (stored_save(tab), ticked(tab))
    tab.set_storage_full(is_full)
    act(tab, deed)
    has_saved = stored_save(tab) != stored
    tastes[acting] = match (tastes[acting], deed) {
      (_, :burn) if is_full and ticked(tab) != ticks => :unsaved
      (:unsaved, :reload) => :dropped
      (:unsaved, _) if has_saved => :settled
      (:dropped, :dip) => :settled
      (taste, _) => taste
    }

    if deed is :dip | :reload { has_unsaved_dip[acting] = deed == :dip }
    if has_saved {
      if tastes[other] == :unsaved {
        tastes[other] = :dropped
      } else if has_unsaved_dip[acting] {
        tastes[other] = :settled
      }

      has_unsaved_dip = [false, false]
    }

    for at in 0..2 {
      if tastes[at] == :dropped { expect warns_of_taste(tabs[at]) }
    }
  }
}
