import test_tabs { BrowserTab, css }
import ./checks { Check }

// Ticks these boxes in turn, each in the question that's being asked.
pub fn answer(tab: BrowserTab, labels: [Str]) {
  for label in labels { tab.click(css(".asking b", text: label)) }
}

// Answers "Can't tell" to the next few questions.
pub fn pass_over(tab: BrowserTab, count: Int) {
  for _ in 0..count { answer(tab, ["Can't tell"]) }
}

// Answers "Can't tell" until this check is being asked.
pub fn pass_over_to(tab: BrowserTab, check: Check) {
  while tab.count(css("#check-{check.name}.asking")) == 0 { pass_over(tab, 1) }
}

// Answers "Can't tell" until the slip is finished.
pub fn pass_over_all(tab: BrowserTab) {
  while not asked(tab).is_empty() { pass_over(tab, 1) }
}

// Ticks a box in a question that has already been answered.
pub fn change_to(tab: BrowserTab, label: Str) { tab.click(css(".check b", text: label)) }

pub fn ticked(tab: BrowserTab) -> List<Text> { tab.texts(css(".check [aria-pressed=true] b")) }

// The question that's being asked, and then its instruction.
pub fn asked(tab: BrowserTab) -> List<Text> { tab.texts(css(".asking hgroup > *")) }
