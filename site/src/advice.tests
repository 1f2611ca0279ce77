import test_tabs { BrowserTab, css, open_tab }
import ./helpers {
  advice, answer, asked, dip, flawless, pass_over, record, remove, seed, seed_remedy, skip_tried,
  stirring, stirring_remedy, streaky, verdict,
}

with test_tabs

const easiest_first =
  "The easiest to put right comes first. Begin there, and go on only if a fresh strip is no better."

// Strip 2, after a streaky strip and a good stir.
fn open_stirred() -> BrowserTab {
  tab = open_tab("/")
  answer(tab, streaky)
  expect advice(tab) == [easiest_first, stirring, seed]
  dip(tab, after: stirring_remedy)
  tab
}

test "she's sent to each remedy in turn, and then to temper the bowl again" {
  tab = open_stirred()
  answer(tab, streaky)
  expect advice(tab)
    == ["Try next: the remedy for Too little seed", stirring, "Tried after strip 1", seed]
  expect tab.count(css("article li")) == 5
  dip(tab, after: seed_remedy)
  tab.reload()
  answer(tab, streaky)
  expect advice(tab) == [
    "Try next: temper it again from the start.",
    stirring,
    "Tried after strip 1",
    seed,
    "Tried after strip 2",
  ]
  dip(tab, after: "Tempered it again")
  answer(tab, streaky)
  expect advice(tab) == [easiest_first, stirring, seed] and record(tab).size == 3
}

test "the curve is only called a fallback while there's a remedy to try first" {
  tab = open_stirred()
  answer(tab, streaky)
  expect tab.texts(css(".approach, .try-next, .curve figcaption"))
    == ["Try next: the remedy for Too little seed", "If that fails, temper it again from the start"]
  dip(tab, after: seed_remedy)
  answer(tab, streaky)
  expect tab.texts(css(".approach, .try-next, .curve figcaption"))
    == ["Try next: temper it again from the start.", "Temper it again from the start"]
}

const limp: List<Str> = [
  "On a cool bench", "Late", "Thin and level", "Dull all over", "One even colour",
  "Soft or melting", "Greasy", "Bends", "Can't tell",
]

test "without Try next, she's told to skip a tried remedy, and not to begin with it" {
  tab = open_tab("/")
  answer(tab, limp)
  expect advice(tab) == [easiest_first, seed, "Stray fat or oil"]
  expect verdict(tab).last() == "Not certain"
  dip(tab, after: seed_remedy)
  answer(tab, limp)
  expect advice(tab) == [skip_tried, seed, "Tried after strip 1", "Stray fat or oil"]
  remove(tab, 1)
  expect advice(tab) == [easiest_first, seed, "Stray fat or oil"]
}

test "a tried remedy for a cause that isn't named changes nothing" {
  tab = open_stirred()
  answer(tab, limp)
  expect advice(tab) == [easiest_first, seed, "Stray fat or oil"]
}

test "a strip that passes clears the remedies that were tried" {
  tab = open_stirred()
  answer(tab, flawless)
  expect tab.is_visible("Passed") and tab.is_visible("Use it now.") and asked(tab).is_empty()
  dip(tab)
  answer(tab, streaky)
  expect advice(tab) == [easiest_first, stirring, seed]
}

test "a chilled strip with no fault doesn't clear them, nor does an unfinished one" {
  tab = open_stirred()
  answer(tab, ["Fridge or damp air"] + flawless[2..] + ["Slow and creamy"])
  expect verdict(tab) == ["Nothing wrong", "No need"]
  dip(tab)
  dip(tab)
  answer(tab, streaky)
  expect advice(tab)
    == ["Try next: the remedy for Too little seed", stirring, "Tried after strip 1", seed]
}

test "a cause that stands alone is marked too, with the latest strip that its remedy followed" {
  tab = open_stirred()
  answer(tab, streaky)
  dip(tab, after: stirring_remedy)
  answer(tab, ["On a cool bench", "In patches", "Lumpy"])
  expect verdict(tab) == [stirring, "Yes"]
  expect advice(tab) == ["Tried after strip 2", "Try next: temper it again from the start."]
}

test "a tried cause is only marked if the stamp isn't Yes, or while Nothing wrong stands" {
  tab = open_stirred()
  answer(tab, ["On a cool bench", "In patches", "Thick and ridged"])
  expect verdict(tab).last() == "Not certain"
  expect advice(tab)[..3] == [stirring, "Tried after strip 1", "Over-crystallised"]
  dip(tab)
  answer(tab, flawless[..4])
  pass_over(tab, 1)
  answer(tab, flawless[5..] + ["Slow and creamy"])
  expect verdict(tab).last() == "Yes"
  expect advice(tab) == [skip_tried, "Nothing wrong", stirring, "Tried after strip 1"]
}

test "a remedy that only a removed line had no longer counts as tried" {
  tab = open_stirred()
  answer(tab, streaky)
  expect advice(tab).first() == "Try next: the remedy for Too little seed"
  remove(tab, 1)
  expect verdict(tab) == ["2 causes remain", "Yes"]
    and advice(tab) == [easiest_first, stirring, seed]
}

test "a remedy that another line has too is marked with that one" {
  tab = open_stirred()
  for remedy in [stirring_remedy, seed_remedy] {
    answer(tab, streaky)
    dip(tab, after: remedy)
  }

  answer(tab, streaky)
  start_over = "Try next: temper it again from the start."
  expect advice(tab) == [start_over, stirring, "Tried after strip 2", seed, "Tried after strip 3"]
  remove(tab, 2)
  expect advice(tab) == [start_over, stirring, "Tried after strip 1", seed, "Tried after strip 3"]
  remove(tab, 1)
  expect advice(tab)
    == ["Try next: the remedy for Too little stirring", stirring, seed, "Tried after strip 3"]
}

test "a remedy that a removed line had cleared counts again" {
  tab = open_stirred()
  (ticks, done) = each((flawless[..], "Nothing"), (streaky[..], "Tempered it again"))
  answer(tab, ticks)
  dip(tab, after: done)
  answer(tab, streaky)
  expect advice(tab) == [easiest_first, stirring, seed]
  remove(tab, 2)
  expect advice(tab)
    == ["Try next: the remedy for Too little seed", stirring, "Tried after strip 1", seed]
}
