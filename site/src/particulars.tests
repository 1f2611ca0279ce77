import test_tabs { css, open_tab, wait }
import ./helpers { answer, dip, remove, ticked }

with test_tabs

test "the kind of chocolate sets the temperature to hold, and leaves the answers alone" {
  tab = open_tab("/")
  answer(tab, ["On a cool bench", "Late"])
  expect tab.texts(css(".hold b")) == ["31–32 °C (88–90 °F)"]
  tab.click("Milk")
  expect tab.texts(css(".hold b")) == ["29–30 °C (84–86 °F)"]
  tab.click("White")
  expect tab.texts(css(".hold b")) == ["28–29 °C (82–84 °F)"]
  expect ticked(tab) == ["On a cool bench", "Late"]
}

test "the time since she dipped outlasts other changes and a reload, and is the same in each tab" {
  first = open_tab("/")
  expect not first.is_visible("Dipped")
  dip(first)
  wait(185s)
  first.click("Milk")
  answer(first, ["On a cool bench"])
  remove(first, 1)
  first.reload()
  second = open_tab("/")
  for tab in [first, second] {
    expect tab.is_visible("Dipped") and tab.texts(css("time")) == ["3 minutes ago"]
  }

  dip(second)
  expect first.texts(css("time")) == ["now"]
}
