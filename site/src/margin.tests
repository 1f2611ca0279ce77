import test_tabs { css, open_tab }
import ./helpers { answer, change_to, pass_over_all }

with test_tabs

test "causes are ruled through as she answers, each by the first answer against it" {
  tab = open_tab("/")
  answer(tab, ["On a cool bench", "Late", "Thin and level"])
  expect tab.texts(css(".standing"))
    == ["Too little stirring", "Too little seed", "Stray fat or oil"]
  expect tab.texts(css(".tally")) == ["3 of 10 left"]
  expect tab.texts(css("#cause-condensation small")) == ["No. 1: On a cool bench"]
  expect tab.texts(css("#cause-overheated small")) == ["No. 2: Late"]
  expect tab.texts(css("#cause-moisture small")) == ["No. 3: Thin and level"]
}

test "can't tell rules nothing through" {
  tab = open_tab("/")
  pass_over_all(tab)
  expect tab.count(css(".standing")) == 10
}

test "a cause comes back when the answer against it is cleared" {
  tab = open_tab("/")
  answer(tab, ["On a cool bench", "Very late"])
  change_to(tab, "Somewhere warm")
  expect tab.texts(css(".ruled-out .cause")) == ["Condensation"]
}
