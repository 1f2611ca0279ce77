import test_tabs { css, open_tab }
import ./helpers { answer, pass_over }

with test_tabs

test "at any width, each question comes into view clear of the margin" {
  set_time_limit(120s)
  tab = open_tab("/")
  tab.resize(each(340, 720, 1280), 740)
  tab.set_reduced_motion(true)
  for answered in 0..8 {
    if answered == 0 { answer(tab, ["On a cool bench"]) } else { pass_over(tab, 1) }
    question = tab.bounding_box(css(".asking"))
    expect question.y >= 0.0 and question.y + question.height <= 740.0
    expect not question.overlaps(tab.bounding_box(css("aside")))
  }

  pass_over(tab, 1)
  expect not tab.overflows_horizontally(css("html"))
}

test "a printed slip has just the ticked boxes, the margin and the finding" {
  set_time_limit(120s)
  tab = open_tab("/")
  ticks = ["On a cool bench", "Very late", "Can't tell", "Soft or melting", "Greasy", "Crumbles"]
  answer(tab, ticks)
  tab.click("Print this slip")
  tab.set_printing(true)
  expect tab.texts(css("button")).join(", ") == ticks.join(", ")
  expect tab.texts(css("#finding h3, .ringed")) == ["Overheating", "Overheating"]
}

test "random use never breaks the page" {
  set_time_limit(120s)
  open_tab("/").run_random_steps(150)
}

const site_styles: Str = embed "../style.css"

// These rules reach Stet's own parts too, such as a notice, whose text is pale.
test "a site-wide rule that lays down paper also sets the ink" {
  on_paper = site_styles.split('}').list().filter(rule => rule.contains("background: var(--paper"))
  expect not on_paper.is_empty()
  for rule in on_paper { expect rule.contains(" color: var(--print)") }
}
