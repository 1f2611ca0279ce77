import test_tabs { BrowserTab, css }
import ./checks { Check }

// Ticks these boxes in turn, each in the question that's being asked.
pub fn answer(tab: BrowserTab, labels: [Str]) {
  for label in labels { tab.click(css(".asking b", text: label)) }
}

// Answers "Can't tell" to the next few questions.
pub fn pass_over(tab: BrowserTab, count: Int) {
  for _ in 0..count { answer(tab, ["Can't tell"]) }
}

// Answers "Can't tell" until this check is being asked.
pub fn pass_over_to(tab: BrowserTab, check: Check) {
  while tab.count(css("#check-{check.name}.asking")) == 0 { pass_over(tab, 1) }
}

// Answers "Can't tell" until the slip is finished.
pub fn pass_over_all(tab: BrowserTab) {
  while not asked(tab).is_empty() { pass_over(tab, 1) }
}

// Ticks a box in a question that has already been answered.
pub fn change_to(tab: BrowserTab, label: Str) { tab.click(css(".check b", text: label)) }

pub fn ticked(tab: BrowserTab) -> List<Text> { tab.texts(css(".check [aria-pressed=true] b")) }

// The question that's being asked, and then its instruction.
pub fn asked(tab: BrowserTab) -> List<Text> { tab.texts(css(".asking hgroup > *")) }

pub const from_memory = "From memory only: the strip is past this check."

fn says_any(tab: BrowserTab, phrases: [Str]) -> Bool {
  tab.texts(css(".method")).any(method => phrases.any(phrase => method.contains(phrase)))
}

pub fn asks_to_spoil(tab: BrowserTab) -> Bool {
  says_any(tab, ["Rub the top", "break it", "on your tongue"])
}

pub fn asks_to_inspect(tab: BrowserTab) -> Bool {
  says_any(tab, ["Leave it", "Count from", "Lift it", "Tilt it", "Look closely", "Rest a dry"])
}

// The headline, and then the stamp's answer to "Temper again?"
pub fn verdict(tab: BrowserTab) -> List<Text> { tab.texts(css("#finding h3, .stamp strong")) }

// Too little stirring and Too little seed remain.
pub const streaky: List<Str> = [
  "On a cool bench", "Late", "Thin and level", "Dull in places", "Pale streaks", "Soft or melting",
  "Greasy", "Soft break", "Gone at once",
]

// Only Nothing wrong stands, and the strip hasn't been tasted.
pub const flawless: List<Str> = [
  "On a cool bench", "On time", "Thin and level", "Even shine", "One even colour", "Dry and hard",
  "Smooth", "Sharp snap",
]

// It tastes burnt, though the other answers don't fit Scorching.
pub const acrid: List<Str> = [
  "On a cool bench", "Very late", "One even colour", "Soft or melting", "Greasy", "Bends", "Burnt",
]

// Only Condensation stands, and the strip is still whole.
pub const damp: List<Str> = [
  "Fridge or damp air", "Thin and level", "Dull all over", "White dust or dew",
]

// Where to begin, and then each cause with any mark.
pub fn advice(tab: BrowserTab) -> List<Text> {
  tab.texts(css(".approach, .try-next, #finding h4, .tried"))
}

pub const skip_tried =
  "The easiest to put right comes first. Skip any remedy that you've already tried."

pub const stirring = "Too little stirring"
pub const seed = "Too little seed"
pub const stirring_remedy = "Remedy for Too little stirring"
pub const seed_remedy = "Remedy for Too little seed"

pub fn dip(tab: BrowserTab, after: Str = "Nothing") {
  tab.click("New strip")
  tab.click(after)
  tab.click("I've dipped it")
}

pub fn back_out(tab: BrowserTab) {
  tab.click("New strip")
  tab.click("Keep this slip")
}

pub fn remove(tab: BrowserTab, strip: Int) {
  tab.click("Remove strip {strip}")
  tab.click("Remove it")
}

// The lines under "This bowl", with bars between their cells, and without their buttons.
pub fn record(tab: BrowserTab) -> List<Text> {
  List.filled_by(
    tab.count(css("#this-bowl tbody tr")),
    at => tab.texts(css("#this-bowl tbody tr:nth-child({at + 1}) > :not(:has(button))"))
      .join(" | "),
  )
}

// This is typed again on purpose, so that the tests fail if the page saves anywhere else.
pub const storage_key = "test-strip-key"

pub fn stored_save(tab: BrowserTab) -> Text? { tab.stored(:unsent, storage_key) }

// Saves this text as another tab would, or erases the slip if it's none.
pub fn plant_save(tab: BrowserTab, text: Str?, is_heard: Bool = true) {
  tab.store(:unsent, storage_key, text, is_heard: is_heard)
}

// Saves the same text again, with one piece of it replaced.
pub fn alter_save(tab: BrowserTab, from: Str, to: Str, is_heard: Bool = true) {
  text = stored_save(tab) else panic("nothing was saved")
  expect text.contains(from)
  plant_save(tab, text.replace(from, to), is_heard: is_heard)
}
