import test_tabs { css, open_tab }
import ./helpers { answer, ticked }

with test_tabs

test "the kind of chocolate sets the temperature to hold, and leaves the answers alone" {
  tab = open_tab("/")
  answer(tab, ["On a cool bench", "Late"])
  expect tab.texts(css(".hold b")) == ["31–32 °C (88–90 °F)"]
  tab.click("Milk")
  expect tab.texts(css(".hold b")) == ["29–30 °C (84–86 °F)"]
  tab.click("White")
  expect tab.texts(css(".hold b")) == ["28–29 °C (82–84 °F)"]
  expect ticked(tab) == ["On a cool bench", "Late"]
}
