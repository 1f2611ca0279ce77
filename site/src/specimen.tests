import test_tabs { css, open_tab }
import ./helpers { answer, change_to, pass_over, pass_over_to }

with test_tabs

test "the drawing has the marks that are ticked, and loses those that are cleared" {
  tab = open_tab("/")
  answer(tab, ["Somewhere warm", "Thin and level", "Dull all over", "Pale streaks"])
  expect tab.count(css("aside .haze")) == 1 and tab.count(css("aside .streak")) == 2
  change_to(tab, "Even shine")
  expect tab.count(css("aside .shine")) == 1 and tab.count(css("aside .haze, aside .streak")) == 0
}

test "the drawing wears as the strip does, and going back doesn't mend it" {
  tab = open_tab("/")
  pass_over_to(tab, :touch)
  for (condition, halves) in [("still whole", 0), ("surface spoiled", 0), ("broken", 2)] {
    expect tab.texts(css(".condition")) == [condition] and tab.count(css(".half")) == halves
    pass_over(tab, 1)
  }

  change_to(tab, "Somewhere warm")
  expect tab.texts(css(".condition")) == ["broken and tasted"] and tab.count(css(".half")) == 2
}
