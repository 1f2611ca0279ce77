import test_tabs { css, open_tab }
import ./helpers { answer, asked, change_to, pass_over, pass_over_to, ticked }

with test_tabs

test "the questions go from setting to looking, feeling, snapping and melting" {
  tab = open_tab("/")
  var questions: List<Text> = []
  while asked(tab).first() is some(question) {
    questions.push(question)
    if questions.size == 1 { answer(tab, ["On a cool bench"]) } else { pass_over(tab, 1) }
  }

  expect questions == [
    "Where did the strip set?", "How soon did it lose its wet look?", "How does the coat lie?",
    "How does it take the light?", "Are there any marks on it?", "How does it feel to one touch?",
    "How does it feel when rubbed?", "How does it break?", "How does it melt?",
  ]
}

test "only the last three instructions spoil the strip" {
  tab = open_tab("/")
  var methods: List<Text> = []
  while asked(tab).last() is some(method) {
    methods.push(method)
    if methods.size == 1 { answer(tab, ["On a cool bench"]) } else { pass_over(tab, 1) }
  }

  expect methods == [
    "Leave it on its paper, and keep your fingers off it.",
    "Count from when you dipped it. A fair guess will do.",
    "Lift it by the paper, and look along it from the side.",
    "Tilt it under a lamp. If it's still wet, tick Can't tell.",
    "Look closely at the top, from end to end.",
    "Rest a dry fingertip on one corner for two seconds.",
    "Rub the top, and go by feel. This spoils the surface.",
    "Peel it off the paper, and break it beside your ear.",
    "Let a piece melt on your tongue, without chewing.",
  ]
}

test "the instruction to break the strip can't be read ahead of its turn" {
  tab = open_tab("/")
  answer(tab, ["On a cool bench"])
  pass_over_to(tab, :rub)
  expect not tab.screen().contains("break it beside your ear")
  expect tab.texts(css(".closed em")) == ["Not yet", "Not yet"]
  pass_over(tab, 1)
  expect tab.screen().contains("break it beside your ear")
}

test "a change clears only the later answers, and the same tick again clears nothing" {
  tab = open_tab("/")
  answer(tab, ["On a cool bench", "Late", "Thin and level", "Dull all over"])
  change_to(tab, "Late")
  expect ticked(tab) == ["On a cool bench", "Late", "Thin and level", "Dull all over"]
  change_to(tab, "On time")
  expect ticked(tab) == ["On a cool bench", "On time"]
  expect asked(tab)
    == ["How does the coat lie?", "Lift it by the paper, and look along it from the side."]
}

test "once she's told to rub, break or taste, nothing on the slip asks her to look" {
  tab = open_tab("/")
  answer(tab, ["On a cool bench"])
  pass_over_to(tab, each(:rub, :snap, :melt))
  change_to(tab, "Thin and level")
  from_memory = "From memory only: the strip is past this check."
  expect asked(tab) == ["How did it take the light?", from_memory]
  expect tab.texts(css(".method")) == [from_memory, from_memory, from_memory, from_memory]
  pass_over(tab, 1)
  expect asked(tab) == ["Were there any marks on it?", from_memory]
  pass_over(tab, 1)
  expect asked(tab) == ["How did it feel to the first touch?", from_memory]
}

test "a check that's passed over says why" {
  tab = open_tab("/")
  answer(tab, ["Fridge or damp air"])
  expect tab.texts(css("#check-time em")) == ["Skipped: timing only counts on a cool bench"]
  change_to(tab, "On a cool bench")
  answer(tab, ["Very late"])
  expect tab.texts(css("#check-coat em")) == ["Not needed: it wouldn't help choose a cause"]
}

test "a check that could only rule out the last cause isn't said to rule out nothing" {
  tab = open_tab("/")
  answer(tab, ["On a cool bench", "Late", "Thin and level", "Even shine", "One even colour"])
  answer(tab, ["Dry and hard"])
  expect tab.texts(css("#check-snap em")) == ["Not needed: it wouldn't help choose a cause"]
}

test "a check that's left because no cause fits isn't said to be no help" {
  tab = open_tab("/")
  answer(tab, ["On a cool bench", "In patches", "Thick and ridged"])
  expect tab.texts(css("#check-melt em")) == ["Not asked: no cause fits the answers above"]
}

test "the keyboard goes on from the next question" {
  tab = open_tab("/")
  answer(tab, ["On a cool bench"])
  expect tab.is_focused(css("#check-time"))
  tab.press("tab")
  tab.press("enter")
  expect ticked(tab) == ["On a cool bench", "On time"]
}

test "a double click ticks one box" {
  tab = open_tab("/")
  tab.double_click(css("b", text: "On a cool bench"))
  expect ticked(tab) == ["On a cool bench"]
}

test "a cleared answer leaves a reminder, which counts for nothing until it's ticked again" {
  tab = open_tab("/")
  answer(tab, ["On a cool bench", "Late", "Thick and ridged"])
  change_to(tab, "On time")
  expect tab.texts(css("button:has(.reminder) b")) == ["Thick and ridged"]
  expect tab.texts(css(".tally")) == ["6 of 10 left"]
  answer(tab, ["Lumpy"])
  expect tab.count(css(".reminder")) == 0
}

test "each tick box has its own picture" {
  tab = open_tab("/")
  answer(tab, ["On a cool bench"])
  pass_over_to(tab, :marks)
  expect tab.texts(css("button:has(.mark-streaks) b")) == ["Pale streaks"]
  expect tab.texts(css("button:has(.mark-specks) b")) == ["Dark specks"]
  pass_over_to(tab, :melt)
  expect tab.count(css(".swatch svg")) == 33 and tab.count(css(`.swatch path[d=""]`)) == 0
}
