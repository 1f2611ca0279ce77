import test_tabs { BrowserTab, css }

// Ticks these boxes in turn, each in the question that's being asked.
pub fn answer(tab: BrowserTab, labels: [Str]) {
  for label in labels { tab.click(css(".asking b", text: label)) }
}

// Answers "Can't tell" to the next few questions.
pub fn pass_over(tab: BrowserTab, count: Int) {
  for _ in 0..count { answer(tab, ["Can't tell"]) }
}

// Ticks a box in a question that has already been answered.
pub fn change_to(tab: BrowserTab, label: Str) { tab.click(css(".check b", text: label)) }

pub fn ticked(tab: BrowserTab) -> List<Text> { tab.texts(css(".check [aria-pressed=true] b")) }

// The question that's being asked, and then its instruction.
pub fn asked(tab: BrowserTab) -> List<Text> { tab.texts(css(".asking hgroup > *")) }
