import test_tabs { css, open_tab }
import ./helpers { answer, asked, pass_over, record, seed_remedy, ticked, verdict }

with test_tabs

test "the strip in README.md goes as it's shown there" {
  tab = open_tab("/")
  expect tab.count(css(".standing")) == 10
  tab.click("Milk")
  rows: List<(Str, Str, Str)> = [
    ("Where did the strip set?", "On a cool bench", "8 of 10 left"),
    ("How soon did it lose its wet look?", "Late", "5 of 10 left"),
    ("How does the coat lie?", "Thin and level", "3 of 10 left"),
    ("How does it take the light?", "Dull all over", "2 of 10 left"),
    ("Are there any marks on it?", "Pale streaks", "1 of 10 left"),
  ]
  for (question, label, tally) in rows {
    expect asked(tab).first() == question
    answer(tab, [label])
    expect tab.texts(css(".tally")) == [tally]
  }

  expect asked(tab).is_empty() and tab.texts(css(".condition")) == ["still whole"]
  expect verdict(tab) == ["Too little seed", "Yes"]
  expect tab.texts(css("article li")) == [
    "Bring the bowl to 29–30 °C (84–86 °F).",
    "Stir in finely grated tempered chocolate, about 10 g for every 500 g.",
    "Keep stirring until it's smooth, and then dip a fresh strip.",
  ]
  for label in ["Test a fresh strip", seed_remedy, "I've dipped it"] { tab.click(label) }
  expect ticked(tab).is_empty() and tab.texts(css(".serial")) == ["No. 0002"]
  expect record(tab) == ["Strip 1 | Too little seed | Yes | — | Too little seed"]
}

test "at any width, each question comes into view clear of the margin" {
  set_time_limit(120s)
  tab = open_tab("/")
  tab.resize(each(340, 720, 1280), 740)
  tab.set_reduced_motion(true)
  for answered in 0..8 {
    if answered == 0 { answer(tab, ["On a cool bench"]) } else { pass_over(tab, 1) }
    question = tab.bounding_box(css(".asking"))
    expect question.y >= 0.0 and question.y + question.height <= 740.0
    expect not question.overlaps(tab.bounding_box(css("aside")))
  }

  pass_over(tab, 1)
  expect not tab.overflows_horizontally(css("html"))
}

test "a printed slip has just the ticked boxes, the margin and the finding" {
  set_time_limit(120s)
  tab = open_tab("/")
  ticks = ["On a cool bench", "Very late", "Can't tell", "Soft or melting", "Greasy", "Crumbles"]
  answer(tab, ticks)
  tab.click("Print this slip")
  tab.set_printing(true)
  expect tab.texts(css("button")).join(", ") == ticks.join(", ")
  expect tab.texts(css("#finding h3, .ringed")) == ["Overheating", "Overheating"]
}

test "random use never breaks the page" {
  set_time_limit(120s)
  open_tab("/").run_random_steps(150)
}

const site_styles: Str = embed "../style.css"

// These rules reach Stet's own parts too, such as a notice, whose text is pale.
test "a site-wide rule that lays down paper also sets the ink" {
  on_paper = site_styles.split('}').list().filter(rule => rule.contains("background: var(--paper"))
  expect not on_paper.is_empty()
  for rule in on_paper { expect rule.contains(" color: var(--print)") }
}
