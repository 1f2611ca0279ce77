// Slips that older pages saved. Their texts are as those pages wrote them, so don't change them.
import json
import test_tabs { BrowserTab, css, open_tab }
import ./helpers {
  acrid, advice, alter_save, answer, asked, change_to, dip, flawless, from_memory, pass_over_to,
  plant_save, record, seed, seed_remedy, stirring, storage_key, stored_save, streaky, ticked,
  verdict,
}

with test_tabs

// Older pages saved in another area of storage than today's does.
fn stored_older_save(tab: BrowserTab) -> Text? { tab.stored(:local, storage_key) }

fn plant_older_save(tab: BrowserTab, text: Str?) { tab.store(:local, storage_key, text) }

fn open_older_save(text: Str) -> BrowserTab {
  tab = open_tab("/")
  plant_older_save(tab, text)
  tab.reload()
  tab
}

test "a saved slip that now has a further check to ask is kept, and that check wears the strip" {
  tab = open_tab("/")
  answer(tab, ["On a cool bench"])
  pass_over_to(tab, :rub)
  alter_save(tab, `"wear":"rubbed"`, `"wear":"intact"`)
  tab.reload()
  expect ticked(tab).size == 6 and asked(tab).first() == "How does it feel when rubbed?"
  change_to(tab, "Thin and level")
  expect asked(tab).last() == from_memory
}

// Opens a slip as the page saved it before the key allowed for the cold.
fn open_before_allowing_for_cold(signs: [Str], wear: Str) -> BrowserTab {
  answers = signs.map(sign => json.fill(`{"saw":?}`, sign)).join(",")
  text = `{"slip":{"answers":[ANSWERS],"wear":"WEAR","remembered":[ANSWERS]}}`
  open_older_save(text.replace("ANSWERS", answers).replace("WEAR", wear))
}

test "a chilled slip that was saved as finished goes on to the rub" {
  tab = open_before_allowing_for_cold(["fridge", "level", "dull", "streaks", "hard"], "intact")
  expect ticked(tab).size == 5 and asked(tab).first() == "How does it feel when rubbed?"
  expect tab.count(css(".from-memory")) == 5 and tab.texts(css(".condition")) == ["surface spoiled"]
}

test "a chilled slip that was saved without a check that's now needed says that it wasn't asked" {
  tab = open_before_allowing_for_cold(
    ["fridge", "level", "dull", "blotches", "hard", "smooth", "instant"],
    "tasted",
  )
  expect tab.texts(css("#check-snap em")) == ["Not asked"]
  expect tab.texts(css(".ringed")) == ["Too little seed", "Overheating"]
}

// The page saved this while it still asked for the setting time after "Can't tell".
const timed_after_cant_tell = `{"chocolate":"dark","slip":{"answers":[{"cant_tell":"place"},{"saw":"on_time"},{"saw":"level"},{"saw":"dull"},{"saw":"streaks"}],"wear":"intact","remembered":[{"cant_tell":"place"},{"saw":"on_time"},{"saw":"level"},{"saw":"dull"},{"saw":"streaks"}]},"strip_number":1,"was_slip_lost":false}`

test "a setting time that was saved after Can't tell is kept, and still counts" {
  tab = open_older_save(timed_after_cant_tell)
  expect ticked(tab) == ["Can't tell", "On time", "Thin and level", "Dull all over", "Pale streaks"]
  expect tab.count(css(".lost-slip")) == 0
  expect tab.texts(css("#finding h3, .stamp strong")) == ["Over-crystallised", "Yes"]
  expect tab.texts(css("#cause-under_seeded small")) == ["No. 2: On time"]
  expect tab.count(css(".caution")) == 1
}

// The page saved this before it kept a record.
const streaky_third_strip = `{"chocolate":"dark","slip":{"answers":[{"saw":"cool_bench"},{"saw":"late"},{"saw":"level"},{"saw":"part_dull"},{"saw":"streaks"},{"saw":"soft"},{"saw":"greasy"},{"saw":"soft_break"},{"saw":"instant"}],"wear":"tasted","remembered":[{"saw":"cool_bench"},{"saw":"late"},{"saw":"level"},{"saw":"part_dull"},{"saw":"streaks"},{"saw":"soft"},{"saw":"greasy"},{"saw":"soft_break"},{"saw":"instant"}]},"strip_number":3,"dipped_at":"2027-03-01T09:00:00.000252Z","was_slip_lost":false}`

test "a slip that was saved without a record opens with its ticks, and begins one" {
  tab = open_older_save(streaky_third_strip)
  expect ticked(tab).join(", ") == streaky.join(", ") and verdict(tab) == ["2 causes remain", "Yes"]
  expect tab.count(css("#this-bowl, .lost-slip")) == 0
  dip(tab, after: seed_remedy)
  answer(tab, streaky)
  expect advice(tab)
    == ["Try next: the remedy for Too little stirring", stirring, seed, "Tried after strip 3"]
}

// The page saved this as finished, before it asked for a cleared taste again.
const saved_with_cleared_taste = `{"chocolate":"dark","slip":{"answers":[{"saw":"cool_bench"},{"saw":"very_late"},{"saw":"streaks"}],"wear":"tasted","remembered":[{"saw":"cool_bench"},{"saw":"very_late"},{"saw":"soft"},{"saw":"greasy"},{"saw":"bends"},{"saw":"burnt"},{"saw":"streaks"}]},"strip_number":1,"was_slip_lost":false}`

test "a bad taste that an older page cleared is asked for again" {
  tab = open_older_save(saved_with_cleared_taste)
  expect ticked(tab).size == 3 and asked(tab).first() == "How does it melt?"
}

// The page saved this while both of its lines read "Nothing wrong".
const chilled_and_flawless = `{"chocolate":"dark","slip":{"answers":[],"wear":"intact","remembered":[],"had_cleared_bad_taste":false,"record":[{"number":1,"verdict":{"causes":["in_temper"],"outlook":"no_need","has_passed":false},"melt":{"saw":"creamy"},"done_next":"nothing"},{"number":2,"verdict":{"causes":["in_temper"],"outlook":"no_need","has_passed":true},"done_next":"nothing"}]},"strip_number":3,"dipped_at":"2027-01-08T12:55:27.729Z","was_slip_lost":false,"was_record_lost":false}`

test "lines that were already saved say whether their strips passed" {
  tab = open_older_save(chilled_and_flawless)
  expect record(tab) == [
    "Strip 1 | Nothing wrong (not passed) | No need | Slow and creamy | Nothing",
    "Strip 2 | Nothing wrong (passed) | No need | — | Nothing",
  ]
}

// A tab of this page, where an older page has saved a burnt strip and a broken one in :local.
fn open_after_older_page() -> BrowserTab {
  elsewhere = open_tab("/", browser: "other")
  elsewhere.click("White")
  answer(elsewhere, acrid)
  dip(elsewhere)
  answer(elsewhere, flawless[..7])
  tab = open_tab("/")
  plant_older_save(tab, stored_save(elsewhere))
  tab.set_storage_full(each(true, false))
  tab.reload()
  expect tab.screen() == elsewhere.screen()
  tab.set_storage_full(false)
  tab
}

test "a slip that an older page saved opens as it was, even with no room, and carries on" {
  tab = open_after_older_page()
  answer(tab, ["Sharp snap"])
  tab.reload()
  expect ticked(tab).size == 8 and record(tab).size == 1 and tab.is_checked("White")
}

test "an older page's slip doesn't come back when the one that followed it is erased" {
  tab = open_after_older_page()
  dip(tab)
  plant_save(tab, none)
  expect ticked(tab).is_empty() and tab.has_text(css(".lost-slip"), "This bowl's record is gone")
  expect stored_older_save(tab) is none
}

test "a tab follows an older page that's still open, until it saves a slip of its own" {
  tab = open_after_older_page()
  text = stored_older_save(tab) else panic("nothing was saved")
  plant_older_save(tab, text.replace("white", "milk"))
  expect tab.is_checked("Milk") and stored_save(tab) is none
}
