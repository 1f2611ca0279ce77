import test_tabs { BrowserTab, css, open_tab }
import ./helpers { acrid, answer, asked, dip, flawless, record, remove, streaky, ticked }

with test_tabs

fn strips(tab: BrowserTab) -> List<Text> { tab.texts(css("#this-bowl tbody tr > :first-child")) }

fn open_after(dips: Int) -> BrowserTab {
  tab = open_tab("/")
  for _ in 0..dips { dip(tab) }
  tab
}

test "a line goes only once she has said so, and the slip keeps its number and its ticks" {
  tab = open_after(2)
  answer(tab, ["On a cool bench", "Late"])
  (before, margin) = (tab.screen(), tab.texts(css("aside li")))
  tab.click("Remove strip 1")
  expect tab.texts(css("dialog :is(h2, button)")) == ["Remove strip 1?", "Keep it", "Remove it"]
  if each(true, false) { tab.click("Keep it") } else { tab.press("escape") }
  expect tab.screen() == before
  remove(tab, 1)
  tab.reload()
  expect record(tab) == ["Strip 2 | Not finished | — | — | Nothing"]
  expect tab.texts(css(".serial, .asking .numeral")) == ["No. 0003", "3"]
  expect ticked(tab) == ["On a cool bench", "Late"] and tab.texts(css("aside li")) == margin
  remove(tab, 2)
  expect not tab.is_visible(css("#this-bowl"))
  dip(tab)
  expect tab.texts(css(".serial")) == ["No. 0004"] and strips(tab) == ["Strip 3"]
}

fn expect_refusal(tab: BrowserTab, strip: Int) {
  expect tab.texts(css("dialog :is(h2, button)"))
    == ["Strip {strip} has to stay for now", "Keep it"]
  tab.click("Keep it")
  expect tab.count(css("dialog")) == 0 and strips(tab).has("Strip {strip}")
}

test "a bad taste stays until a clean melt is in the record" {
  tab = open_tab("/")
  answer(tab, acrid)
  dip(tab)
  tab.click("Remove strip 1")
  expect_refusal(tab, 1)
  answer(tab, flawless)
  expect asked(tab).first() == "How does it melt?"

  // She could still clear or change this melt.
  answer(tab, ["Slow and creamy"])
  tab.click("Remove strip 1")
  expect_refusal(tab, 1)
  dip(tab)
  remove(tab, 1)
  answer(tab, flawless)
  expect strips(tab) == ["Strip 2"] and tab.is_visible("Passed")
}

test "one of two bad tastes can go, and the doubt then rests on the other" {
  tab = open_tab("/")
  for taste in ["Burnt", "Gritty"] {
    answer(tab, acrid[..6] + [taste])
    dip(tab)
  }

  (gone, left) = each((1, 2), (2, 1))
  answer(tab, flawless + ["Can't tell"])
  remove(tab, gone)
  expect tab.has_text(css(".earlier-taste"), "Strip {left} tasted wrong.")
  tab.click("Remove strip {left}")
  expect_refusal(tab, left)
}

test "removing a clean melt brings back the doubt that it ended" {
  tab = open_tab("/")
  answer(tab, acrid)
  dip(tab)
  answer(tab, streaky)
  dip(tab)
  answer(tab, flawless)
  expect tab.is_visible("Passed")
  (ticks, margin) = (ticked(tab), tab.texts(css("aside li")))
  remove(tab, 2)
  expect not tab.is_visible("Passed") and asked(tab).first() == "How does it melt?"
  expect ticked(tab) == ticks and tab.texts(css("aside li")) == margin
}
