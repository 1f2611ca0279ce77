import test_tabs { css, open_tab, wait }
import ./helpers { answer, asked, change_to, pass_over, ticked }

with test_tabs

test "a reload keeps the answers, the chocolate, and the fact that the strip is broken" {
  tab = open_tab("/")
  tab.click("White")
  pass_over(tab, 7)
  change_to(tab, "Fridge or damp air")
  tab.reload()
  expect ticked(tab) == ["Fridge or damp air"] and tab.is_checked("White")
  expect asked(tab) == ["How did the coat lie?", "From memory only: the strip is past this check."]
}

test "a fresh strip gets a blank slip, can be inspected, and is timed" {
  tab = open_tab("/")
  tab.click("Milk")
  pass_over(tab, 9)
  tab.click("Test a fresh strip")
  tab.click("I've dipped it")
  expect ticked(tab).is_empty() and tab.is_checked("Milk")
  expect tab.texts(css(".serial")) == ["No. 0002"]
  expect tab.is_focused(css("#check-place"))
  wait(245s)
  expect tab.texts(css("time")) == ["4 minutes ago"]
  pass_over(tab, 3)
  expect asked(tab).first() == "How does it take the light?"
}

test "backing out of a fresh strip keeps the slip" {
  tab = open_tab("/")
  answer(tab, ["On a cool bench"])
  tab.click("New strip")
  tab.click("Keep this slip")
  tab.click("New strip")
  tab.press("escape")
  expect ticked(tab) == ["On a cool bench"] and tab.texts(css(".serial")) == ["No. 0001"]
}

test "two tabs share one strip" {
  (first, second) = (open_tab("/"), open_tab("/"))
  pass_over(first, 7)
  change_to(second, "Thin and level")
  expect asked(first).first() == "How did it take the light?"
  expect asked(second) == asked(first)
}

test "a saved slip that breaks the rules isn't believed" {
  tab = open_tab("/")
  pass_over(tab, 7)
  text = tab.stored(:local, "test-strip-key") else panic("nothing was saved")
  tab.store(:local, "test-strip-key", text.replace("broken", "intact"))
  tab.reload()
  expect ticked(tab).is_empty()
}

test "a saved slip that now has a further check to ask is kept, and that check wears the strip" {
  tab = open_tab("/")
  pass_over(tab, 6)
  text = tab.stored(:local, "test-strip-key") else panic("nothing was saved")
  expect text.contains(`"wear":"rubbed"`)
  tab.store(:local, "test-strip-key", text.replace("rubbed", "intact"))
  tab.reload()
  expect ticked(tab).size == 6 and asked(tab).first() == "How does it feel when rubbed?"
  change_to(tab, "Thin and level")
  expect asked(tab).last() == "From memory only: the strip is past this check."
}

test "the slip still works when nothing can be saved" {
  tab = open_tab("/")
  tab.set_storage_full(true)
  answer(tab, ["On a cool bench", "Late"])
  expect ticked(tab) == ["On a cool bench", "Late"]
}
