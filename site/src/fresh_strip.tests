import test_tabs { BrowserTab, css, open_tab, wait }
import ./helpers {
  acrid, answer, asked, back_out, change_to, dip, flawless, pass_over_all, pass_over_to, record,
  seed_remedy, stirring_remedy, streaky, ticked,
}

with test_tabs

// Opens the dialog, and reads whose remedies it offers besides the three choices that it always
// has.
fn remedies_offered(tab: BrowserTab) -> Text {
  tab.click("New strip")
  choices = tab.texts(css("dialog label"))
  expect choices[0] == "Nothing" and tab.is_checked("Nothing")
  expect choices[choices.size - 2..] == ["Tempered it again", "This is a new bowl"]
  choices[1..choices.size - 2]
    .map(choice => Text(choice.strip_prefix("Remedy for ") else panic("{choice} isn't a remedy")))
    .join(", ")
}

test "what she did counts only once she has dipped" {
  tab = open_tab("/")
  answer(tab, streaky)
  expect remedies_offered(tab) == "Too little stirring, Too little seed"
  expect tab.is_visible("What did you do to the bowl?")
  tab.click(stirring_remedy)
  if each(true, false) { tab.click("Keep this slip") } else { tab.press("escape") }
  expect ticked(tab).size == 9 and record(tab).is_empty()
  tab.click("Test a fresh strip")
  expect tab.is_checked("Nothing")
  tab.click(stirring_remedy)
  tab.click("I've dipped it")
  expect tab.texts(css(".serial, .tally")) == ["No. 0002", "10 of 10 left"]
  expect record(tab)
    == ["Strip 1 | Too little stirring, Too little seed | Yes | Gone at once | Too little stirring"]
}

test "no remedy is offered for a good strip, a ruined one or an unfinished slip" {
  tab = open_tab("/")
  answer(tab, each(flawless[..], acrid[..], streaky[..8]))
  expect remedies_offered(tab) == ""
}

test "a remedy is offered for each named fault that doesn't ruin the chocolate" {
  tab = open_tab("/")
  pass_over_all(tab)
  expect remedies_offered(tab)
    == "Room too warm, Condensation, Too little stirring, Over-crystallised, Too little seed, Overheating"
  tab.click("I've dipped it")

  // These only come nearest.
  answer(tab, ["On a cool bench", "In patches", "Thick and ridged"])
  expect remedies_offered(tab) == "Too little stirring, Over-crystallised, Too little seed"
}

test "a new bowl has no record, and the strip numbers go on" {
  tab = open_tab("/")
  dip(tab, after: "Tempered it again")
  expect record(tab) == ["Strip 1 | Not finished | — | — | Tempered it again"]
  dip(tab, after: "This is a new bowl")
  expect tab.texts(css(".serial")) == ["No. 0003"] and not tab.is_visible(css("#this-bowl"))
}

test "a remedy stops being picked if another tab withdraws its finding" {
  (first, second) = (open_tab("/"), open_tab("/"))
  answer(first, streaky)
  first.click("New strip")
  first.click(seed_remedy)
  change_to(second, "On time")
  expect first.is_checked("Nothing") and first.count(css("dialog label")) == 3
  first.click("I've dipped it")
  expect record(second) == ["Strip 1 | Not finished | — | — | Nothing"]
}

test "a double press starts just one strip" {
  tab = open_tab("/")
  tab.click("New strip")
  expect tab.texts(css("dialog button")) == ["Keep this slip", "I've dipped it"]
  tab.double_click("I've dipped it")
  expect tab.texts(css(".serial")) == ["No. 0002"] and record(tab).size == 1
}

test "a fresh strip gets a blank slip, can be inspected, and is timed" {
  tab = open_tab("/")
  tab.click("Milk")
  pass_over_all(tab)
  tab.click("Test a fresh strip")
  tab.click("I've dipped it")
  expect ticked(tab).is_empty() and tab.is_checked("Milk")
  expect tab.texts(css(".serial")) == ["No. 0002"]
  expect tab.is_focused(css("#check-place"))
  wait(245s)
  expect tab.texts(css("time")) == ["4 minutes ago"]
  pass_over_to(tab, :shine)
  expect asked(tab).first() == "How does it take the light?"
}

test "backing out of a fresh strip keeps the slip" {
  tab = open_tab("/")
  answer(tab, ["On a cool bench"])
  back_out(tab)
  tab.click("New strip")
  tab.press("escape")
  expect ticked(tab) == ["On a cool bench"] and tab.texts(css(".serial")) == ["No. 0001"]
}
