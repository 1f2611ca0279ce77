import test_tabs { BrowserTab, css, open_tab }
import ./helpers {
  acrid, answer, asked, dip, flawless, plant_save, record, remove, stored_save, streaky, ticked,
}

with test_tabs

fn strips(tab: BrowserTab) -> List<Text> { tab.texts(css("#this-bowl tbody tr > :first-child")) }

fn open_after(dips: Int) -> BrowserTab {
  tab = open_tab("/")
  for _ in 0..dips { dip(tab) }
  tab
}

test "a line goes only once she has said so, and the slip keeps its number and its ticks" {
  tab = open_after(2)
  answer(tab, ["On a cool bench", "Late"])
  (before, margin) = (tab.screen(), tab.texts(css("aside li")))
  tab.click("Remove strip 1")
  expect tab.texts(css("dialog :is(h2, button)")) == ["Remove strip 1?", "Keep it", "Remove it"]
  if each(true, false) { tab.click("Keep it") } else { tab.press("escape") }
  expect tab.screen() == before
  remove(tab, 1)
  tab.reload()
  expect record(tab) == ["Strip 2 | Not finished | — | — | Nothing"]
  expect tab.texts(css(".serial, .asking .numeral")) == ["No. 0003", "3"]
  expect ticked(tab) == ["On a cool bench", "Late"] and tab.texts(css("aside li")) == margin
  remove(tab, 2)
  expect not tab.is_visible(css("#this-bowl"))
  dip(tab)
  expect tab.texts(css(".serial")) == ["No. 0004"] and strips(tab) == ["Strip 3"]
}

fn expect_refusal(tab: BrowserTab, strip: Int) {
  expect tab.texts(css("dialog :is(h2, button)"))
    == ["Strip {strip} has to stay for now", "Keep it"]
  tab.click("Keep it")
  expect tab.count(css("dialog")) == 0 and strips(tab).has("Strip {strip}")
}

test "a bad taste stays until a clean melt is in the record" {
  tab = open_tab("/")
  answer(tab, acrid)
  dip(tab)
  tab.click("Remove strip 1")
  expect_refusal(tab, 1)
  answer(tab, flawless)
  expect asked(tab).first() == "How does it melt?"

  // She could still clear or change this melt.
  answer(tab, ["Slow and creamy"])
  tab.click("Remove strip 1")
  expect_refusal(tab, 1)
  dip(tab)
  remove(tab, 1)
  answer(tab, flawless)
  expect strips(tab) == ["Strip 2"] and tab.is_visible("Passed")
}

test "one of two bad tastes can go, and the doubt then rests on the other" {
  tab = open_tab("/")
  for taste in ["Burnt", "Gritty"] {
    answer(tab, acrid[..6] + [taste])
    dip(tab)
  }

  (gone, left) = each((1, 2), (2, 1))
  answer(tab, flawless + ["Can't tell"])
  remove(tab, gone)
  expect tab.has_text(css(".earlier-taste"), "Strip {left} tasted wrong.")
  tab.click("Remove strip {left}")
  expect_refusal(tab, left)
}

test "removing a clean melt brings back the doubt that it ended" {
  tab = open_tab("/")
  answer(tab, acrid)
  dip(tab)
  answer(tab, streaky)
  dip(tab)
  answer(tab, flawless)
  expect tab.is_visible("Passed")
  (ticks, margin) = (ticked(tab), tab.texts(css("aside li")))
  remove(tab, 2)
  expect not tab.is_visible("Passed") and asked(tab).first() == "How does it melt?"
  expect ticked(tab) == ticks and tab.texts(css("aside li")) == margin
}

test "the line that she named is removed, though another tab has moved it up" {
  (first, second) = (open_after(3), open_tab("/"))
  first.click("Remove strip 2")
  remove(second, 1)
  first.click("Remove it")
  expect strips(first) == ["Strip 3"] and strips(second) == ["Strip 3"]
}

test "if another tab has already removed that line, no other goes" {
  (first, second) = (open_after(3), open_tab("/"))
  first.click("Remove strip 2")
  remove(second, 2)
  first.click(each("Remove it", "Keep it"))
  expect strips(first) == ["Strip 1", "Strip 3"] and strips(second) == strips(first)
  expect first.count(css("dialog")) == 0
}

test "a removal keeps what another tab saved, even if this one hasn't heard of it" {
  elsewhere = open_tab("/", browser: "other")
  for _ in 0..4 { dip(elsewhere) }
  remove(elsewhere, 1)
  answer(elsewhere, ["On a cool bench"])
  tab = open_after(3)
  tab.click("Remove strip 2")
  plant_save(tab, stored_save(elsewhere), is_heard: false)
  tab.click("Remove it")
  expect strips(tab) == ["Strip 3", "Strip 4"] and ticked(tab) == ["On a cool bench"]
}

// The numbers start again once the slip has been erased.
test "a question about a line that was lost doesn't remove a later one just like it" {
  (first, second) = (open_after(1), open_tab("/"))
  lines = record(first)
  first.click("Remove strip 1")
  plant_save(second, none)
  dip(second)
  expect record(first) == lines
  first.click("Remove it")
  expect record(second) == lines
  remove(first, 1)
  expect record(second).is_empty()
}

test "two tabs can't end a doubt between them" {
  (first, second) = (open_tab("/"), open_tab("/"))
  for _ in 0..2 {
    answer(first, acrid)
    dip(first)
  }

  first.click("Remove strip 2")
  remove(second, 1)
  first.click("Remove it")
  expect_refusal(first, 2)
  expect strips(second) == ["Strip 2"]
}

test "with no lines left, This bowl still reports a lost record" {
  tab = open_after(1)
  plant_save(tab, "garbled")
  dip(tab)
  remove(tab, 1)
  tab.reload()
  expect tab.texts(css("#this-bowl > *"))
    == ["This bowl", "The earlier record is gone, along with any bad taste in it."]
  dip(tab, after: "This is a new bowl")
  expect not tab.is_visible(css("#this-bowl"))
}

test "each line's button fits a phone, and isn't printed" {
  set_time_limit(120s)
  tab = open_after(3)
  tab.resize(390, 800)
  edge = tab.bounding_box(css("#this-bowl"))
  expect tab.texts(css("#this-bowl tr button")) == ["Remove", "Remove", "Remove"]
  for strip in 1..=3 {
    button = tab.bounding_box("Remove strip {strip}")
    expect edge.x <= button.x and button.x + button.width <= edge.x + edge.width
    expect not tab.overflows_horizontally(css("#this-bowl tr:nth-child({strip}) td:has(button)"))
  }

  for box in ["html", ".record > *"] { expect not tab.overflows_horizontally(css(box)) }
  tab.set_printing(true)
  expect strips(tab) == ["Strip 1", "Strip 2", "Strip 3"]
  expect tab.texts(css("#this-bowl button")).is_empty()
}
