import test_tabs { BrowserTab, css, open_tab }
import ./helpers {
  acrid, advice, answer, asked, change_to, damp, dip, flawless, pass_over, pass_over_all, record,
  seed, seed_remedy, skip_tried, stirring, streaky, ticked, verdict,
}

with test_tabs

const how_does_it_melt = "How does it melt?"

// Strip 2, after a strip that tasted burnt.
fn open_in_doubt(after: Str = "Nothing") -> BrowserTab {
  tab = open_tab("/")
  answer(tab, acrid)
  expect verdict(tab).last() == "Not certain"
  dip(tab, after: after)
  tab
}

fn earlier_taste(tab: BrowserTab) -> List<Text> { tab.texts(css(".earlier-taste")) }

fn warning(strip: Int) -> Text {
  "Strip {strip} tasted wrong. Don't use this bowl until a strip melts cleanly."
}

test "a bowl that tasted wrong is tasted on every strip, until one melts cleanly" {
  tab = open_in_doubt(after: "Tempered it again")
  answer(tab, flawless)
  expect tab.texts(css(".standing")) == ["Nothing wrong"] and asked(tab).first() == how_does_it_melt
  pass_over(tab, 1)
  expect tab.is_visible("No fault seen") and verdict(tab) == ["Nothing wrong", "Not certain"]
  expect earlier_taste(tab) == [warning(1)]
  dip(tab)
  answer(tab, flawless + ["Slow and creamy"])
  expect verdict(tab) == ["Nothing wrong", "No need"]
  expect tab.is_visible("Passed")
    and tab.is_visible("Use it now.")
    and earlier_taste(tab).is_empty()
  dip(tab)
  answer(tab, flawless)
  expect tab.is_visible("Passed")
}

test "a doubt adds the melt, and no other check" {
  tab = open_in_doubt()
  answer(tab, ["On a cool bench", "Very late", "Pale streaks"])
  expect tab.texts(css(".standing")) == ["Overheating"] and asked(tab).first() == how_does_it_melt
  expect tab.texts(css(".closed .numeral")) == ["3", "4", "6", "7", "8"]
  expect tab.texts(css(".closed em")).all(reason => reason.starts_with("Not needed"))
}

test "a bowl in doubt is tasted even once no cause fits, but a new bowl isn't in doubt" {
  tab = open_in_doubt()
  answer(tab, ["On a cool bench", "Late", "Thick and ridged"])
  expect tab.count(css(".from-memory")) == 0
  answer(tab, ["Even shine"])
  expect tab.count(css(".standing")) == 0 and asked(tab).first() == how_does_it_melt
  expect tab.texts(css(".from-memory .numeral")) == ["1", "2", "3", "4"]
  answer(tab, ["Burnt"])
  expect tab.texts(css(".stamp strong, #finding h4")) == ["No", "Scorching"]
  dip(tab, after: "This is a new bowl")
  expect tab.texts(css(".serial")) == ["No. 0003"] and record(tab).is_empty()
  answer(tab, flawless)
  expect tab.is_visible("Passed")
}

test "a melt that only the doubt called for spoils the strip, even if she goes back" {
  tab = open_in_doubt()
  answer(tab, ["On a cool bench", "Very late", "Pale streaks"])
  if each(true, false) { tab.reload() }
  change_to(tab, "Late")
  expect asked(tab).first() == "How did the coat lie?"
}

test "the same bad taste confirms the fault, and any other melt is judged by itself" {
  tab = open_in_doubt()
  answer(tab, ["On a cool bench", "Very late", "Pale streaks", "Burnt"])
  expect tab.texts(css("#finding hgroup > *, .stamp strong, #finding h4, .against")) == [
    "No one cause fits every answer",
    "There may be two faults at once, or a wrong tick above. The taste counts most.",
    "Strip 1 tasted the same.",
    "No",
    "Scorching",
    "Doesn't fit No. 2: Very late",
    "Doesn't fit No. 5: Pale streaks",
  ]
  expect not tab.screen().contains("taste a fresh strip")
  change_to(tab, "Gritty")
  expect tab.texts(css(".stamp strong, #finding h4")) == ["Not certain", "Moisture in the bowl"]
  expect tab.screen().contains("taste a fresh strip") and earlier_taste(tab).is_empty()
  change_to(tab, "Gone at once")
  expect verdict(tab) == ["Overheating", "Yes"] and earlier_taste(tab).is_empty()
}

test "another bad taste becomes the one to confirm, and the latest strip to have it is named" {
  tab = open_in_doubt()
  answer(tab, acrid[..6] + ["Oily or waxy"])
  dip(tab)
  answer(tab, acrid)
  expect verdict(tab).last() == "Not certain" and earlier_taste(tab).is_empty()
  change_to(tab, "Oily or waxy")
  expect verdict(tab) == ["Stray fat or oil", "No"]
  expect earlier_taste(tab) == ["Strip 2 tasted the same."]
  dip(tab)
  answer(tab, streaky[..8] + ["Can't tell"])
  dip(tab, after: seed_remedy)
  answer(tab, streaky[..8] + ["Can't tell"])
  expect earlier_taste(tab) == [warning(3)]
  expect advice(tab) == [skip_tried, stirring, seed, "Tried after strip 4"]
}

test "while the doubt stays, no cause vouches for the chocolate" {
  tab = open_in_doubt()
  answer(tab, each(flawless[..], streaky[..8], streaky[..0]))
  pass_over_all(tab)
  expect verdict(tab).last() == "Not certain" and earlier_taste(tab) == [warning(1)]
  for words in ["Passed", "Use it now", "is in temper", "unharmed", "can be tempered", " fine."] {
    expect not tab.has_text(css("#finding"), words)
  }

  expect not tab.is_visible(css(".curve"))
}

test "Condensation only says that the bowl is probably fine once the doubt is settled" {
  tab = open_in_doubt()
  answer(tab, damp + ["Can't tell"])
  meaning = "Damp settled on the strip and drew sugar to its surface."
  expect verdict(tab) == ["Condensation", "Not certain"] and not tab.is_visible(css(".curve"))
  expect tab.texts(css("#finding h3 + p, .prospects"))
    == [meaning, "Not known until a strip melts cleanly."]
  change_to(tab, "Slow and creamy")
  expect verdict(tab) == ["Condensation", "Yes"] and tab.is_visible(css(".curve"))
  expect tab.texts(css("#finding h3 + p, .prospects")) == [
    "{meaning} The bowl is probably fine.",
    "It can be tempered again, but you may not need to.",
  ]
}

test "Room too warm only says that the bowl may be fine once the doubt is settled" {
  tab = open_in_doubt()
  answer(tab, ["Somewhere warm", "Thin and level", "Dull in places", "One even colour"])
  answer(tab, ["Soft or melting", "Soft break", "Can't tell"])
  meaning = "The strip cooled too slowly to set well."
  expect tab.texts(css(".stamp strong, #finding h4")) == ["Not certain", "Room too warm", seed]
  expect tab.texts(css("#finding h4 + p")).first() == meaning
  change_to(tab, "Slow and creamy")
  expect verdict(tab) == ["Room too warm", "Yes"]
  expect tab.texts(css("#finding h3 + p")) == ["{meaning} The bowl itself may be fine."]
}

// A burnt strip whose taste has been cleared by a change to its marks.
fn open_with_cleared_taste() -> BrowserTab {
  tab = open_tab("/")
  answer(tab, acrid)
  change_to(tab, "Pale streaks")
  tab
}

test "a cleared bad taste is asked for again, and doesn't confirm itself" {
  tab = open_with_cleared_taste()
  if each(true, false) { tab.reload() }
  expect ticked(tab) == ["On a cool bench", "Very late", "Pale streaks"]
  expect tab.texts(css(".standing")) == ["Overheating"] and asked(tab).first() == how_does_it_melt
  expect tab.texts(css("button:has(.reminder) b")) == ["Burnt"]
  answer(tab, ["Burnt"])
  expect tab.texts(css(".stamp strong, #finding h4")) == ["Not certain", "Scorching"]
  expect earlier_taste(tab).is_empty()
}

test "a cleared bad taste goes into the record" {
  tab = open_with_cleared_taste()
  dip(tab)
  expect record(tab) == ["Strip 1 | Not finished | — | Burnt | Nothing"]
  answer(tab, flawless)
  expect asked(tab).first() == how_does_it_melt
}

test "a new answer takes the cleared taste's place in the record" {
  tab = open_with_cleared_taste()
  melt = each("Gone at once", "Can't tell")
  answer(tab, [melt])
  dip(tab)
  expect record(tab) == ["Strip 1 | Overheating | Yes | {melt} | Nothing"]
}

test "a slip that has cleared a bad taste ends with the melt after every later change" {
  tab = open_with_cleared_taste()
  pass_over(tab, 1)
  change_to(tab, "Pale blotches")
  change_to(tab, "Pale streaks")
  expect asked(tab).first() == how_does_it_melt
}

test "a bad taste that she corrected wasn't cleared" {
  tab = open_tab("/")
  answer(tab, acrid)
  change_to(tab, "Gone at once")
  change_to(tab, "Pale streaks")
  expect verdict(tab) == ["Overheating", "Yes"]
}

test "a clean melt that's been cleared doesn't end a doubt" {
  tab = open_in_doubt()
  answer(tab, flawless + ["Slow and creamy"])
  change_to(tab, "Late")
  dip(tab)
  answer(tab, flawless + ["Can't tell"])
  expect earlier_taste(tab) == [warning(1)]
}
