import test_tabs { css, open_tab }
import ./helpers { acrid, answer, dip, flawless, record, streaky }

with test_tabs

test "the record lists the earlier strips, oldest first, and outlasts a reload or another chocolate" {
  tab = open_tab("/")
  answer(tab, streaky)
  expect not tab.is_visible(css("#this-bowl"))
  dip(tab, after: "Too little seed")
  for ticks in [flawless[..], streaky[..2], acrid[..]] {
    answer(tab, ticks)
    dip(tab)
  }

  tab.click("Milk")
  tab.reload()
  expect tab.texts(css("#this-bowl h2")) == ["This bowl"]
  expect record(tab) == [
    "Strip 1 | Too little stirring, Too little seed | Yes | Gone at once | Too little seed",
    "Strip 2 | Nothing wrong | No need | — | Nothing",
    "Strip 3 | Not finished | — | — | Nothing",
    "Strip 4 | Scorching | Not certain | Burnt | Nothing",
  ]
}

test "a long record is shown whole" {
  set_time_limit(120s)
  tab = open_tab("/")
  for _ in 0..27 { dip(tab) }
  expect tab.texts(css("#this-bowl tbody tr > :first-child"))
    == List.filled_by(27, at => "Strip {at + 1}")
}
