import test_tabs { css, open_tab }
import ./helpers {
  acrid, answer, dip, flawless, pass_over_all, record, seed_remedy, stirring_remedy, streaky,
}

with test_tabs

test "the record lists the earlier strips, oldest first, and outlasts a reload or another chocolate" {
  tab = open_tab("/")
  answer(tab, streaky)
  expect not tab.is_visible(css("#this-bowl"))
  dip(tab, after: seed_remedy)
  for ticks in [flawless[..], streaky[..2], acrid[..]] {
    answer(tab, ticks)
    dip(tab)
  }

  tab.click("Milk")
  tab.reload()
  expect tab.texts(css("#this-bowl h2")) == ["This bowl"]
  expect record(tab) == [
    "Strip 1 | Too little stirring, Too little seed | Yes | Gone at once | Too little seed",
    "Strip 2 | Nothing wrong (passed) | No need | — | Nothing",
    "Strip 3 | Not finished | — | — | Nothing",
    "Strip 4 | Scorching | Not certain | Burnt | Nothing",
  ]
}

test "a line with nothing wrong says whether its strip passed, on a phone and on paper too" {
  set_time_limit(120s)
  tab = open_tab("/")
  tab.set_reduced_motion(true)
  chilled = ["Fridge or damp air"] + flawless[2..] + ["Slow and creamy"]
  for ticks in [
    chilled,
    flawless,
    acrid,
    flawless + ["Can't tell"],
    flawless + ["Slow and creamy"],
  ] {
    answer(tab, ticks)
    dip(tab)
  }

  lines: List<Text> = [
    "Strip 1 | Nothing wrong (not passed) | No need | Slow and creamy | Nothing",
    "Strip 2 | Nothing wrong (passed) | No need | — | Nothing",
    "Strip 3 | Scorching | Not certain | Burnt | Nothing",
    "Strip 4 | Nothing wrong (not passed) | Not certain | Can't tell | Nothing",
    "Strip 5 | Nothing wrong (passed) | No need | Slow and creamy | Nothing",
  ]
  expect record(tab) == lines
  tab.reload()
  tab.resize(390, 800)
  expect record(tab) == lines
  for box in ["html", ".record > *"] { expect not tab.overflows_horizontally(css(box)) }
  tab.set_printing(true)
  expect record(tab) == lines
}

test "a long record is shown whole" {
  set_time_limit(120s)
  tab = open_tab("/")
  for _ in 0..27 { dip(tab) }
  expect tab.texts(css("#this-bowl tbody tr > :first-child"))
    == List.filled_by(27, at => "Strip {at + 1}")
}

test "the longest line fits at any width, and is printed" {
  set_time_limit(120s)
  tab = open_tab("/")
  tab.set_reduced_motion(true)
  pass_over_all(tab)
  dip(tab, after: stirring_remedy)
  answer(tab, streaky[..8] + ["Slow and creamy"])
  dip(tab, after: "Tempered it again")
  for width in [340, 660, 720, 960, 980, 1280] {
    tab.resize(width, 740)
    edge = tab.bounding_box(css("#this-bowl"))
    last = tab.bounding_box(css("#this-bowl tr:first-child td:last-child"))
    expect last.x + last.width <= edge.x + edge.width
    expect not tab.overflows_horizontally(css("html"))
    expect not tab.overflows_horizontally(css(".record > *"))
  }

  on_screen = record(tab)
  tab.set_printing(true)
  expect record(tab) == on_screen and on_screen[0].contains("Scorching | Not certain | Can't tell")
}
