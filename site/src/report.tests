import test_tabs { BrowserTab, css, open_tab }
import ./helpers {
  acrid, answer, asked, change_to, damp, flawless, pass_over, pass_over_all, pass_over_to, streaky,
  verdict,
}

with test_tabs

const keep_the_bowl = "Keep the bowl, and taste a fresh strip first. The remedies below apply only if that confirms the fault."

const taste_first =
  "Keep the bowl, and taste a fresh strip. Go on only if that confirms this fault."

const fridge_caution =
  "A fridge can flatter a strip, so set one on the bench before you use the bowl."

const no_fault_seen = "This strip showed no fault, but that doesn't prove the bowl."

// The caption, the headline and the explanation of a cause that stands alone, and any caution.
fn heading(tab: BrowserTab) -> List<Text> { tab.texts(css("#finding hgroup > *")) }

fn vouches_for_the_bowl(tab: BrowserTab) -> Bool {
  ["Passed", "The chocolate is in temper", "Use it now."].any(words => tab.screen().contains(words))
}

test "a dull, streaked strip is short of seed, and is never rubbed or broken" {
  tab = open_tab("/")
  tab.click("Milk")
  answer(tab, ["On a cool bench", "Late", "Thin and level", "Dull all over", "Pale streaks"])
  expect verdict(tab) == ["Too little seed", "Yes"]
  expect tab.texts(css("article li")) == [
    "Bring the bowl to 29–30 °C (84–86 °F).",
    "Stir in finely grated tempered chocolate, about 10 g for every 500 g.",
    "Keep stirring until it's smooth, and then dip a fresh strip.",
  ]
  expect heading(tab).first() == "Likely fault"
  expect tab.has_text(css(".summary"), "some good crystals, but too few")
  expect asked(tab).is_empty() and tab.count(css(".closed")) == 4
  expect tab.is_focused(css("#finding"))
}

test "good chocolate is passed" {
  tab = open_tab("/")
  answer(tab, flawless)
  expect verdict(tab) == ["Nothing wrong", "No need"]
}

test "a bowl with water in it can't be tempered again" {
  tab = open_tab("/")
  answer(tab, ["On a cool bench", "Late", "Thick and ridged", "Dull in places"])
  expect verdict(tab).is_empty()
  answer(tab, ["Gritty"])
  expect verdict(tab) == ["Moisture in the bowl", "No"]
  expect not tab.is_visible(css(".curve"))
  expect tab.texts(css(".prospects"))
    == ["It won't temper again, but it makes a good ganache or sauce."]
}

test "when several causes remain, each is shown with its remedy" {
  tab = open_tab("/")
  answer(tab, acrid[..5])
  pass_over(tab, 2)
  expect verdict(tab) == ["2 causes remain", "Not certain"]
  expect tab.texts(css("#finding h4")) == ["Overheating", "Stray fat or oil"]
  expect tab.texts(css(".ringed")) == ["Overheating", "Stray fat or oil"]
  expect tab.texts(css("article li:first-child")) == ["Take the bowl off the heat.", taste_first]
  expect tab.has_text(css(".approach"), "Begin there") and tab.count(css(".taste-first")) == 0
  expect tab.texts(css(".checks-to-retry"))
    == ["On a fresh strip, you could narrow it down by: the snap, the melt."]
}

test "if she can't tell anything, all ten are shown" {
  tab = open_tab("/")
  pass_over_all(tab)
  expect verdict(tab) == ["10 causes remain", "Not certain"]
  expect tab.texts(css("#finding h4")) == tab.texts(css(".cause"))

  // For each cause in turn, these are a phrase of its explanation and one of its remedy.
  phrases: List<(Text, Text)> = [
    ("showed no fault", "Hold it at 31–32 °C"),
    ("cooled too slowly", "somewhere at 18–20 °C"),
    ("Damp settled", "keep this strip out"),
    ("warm and cool pockets", "reads 31–32 °C"),
    ("too many crystals", "no more than 31–32 °C"),
    ("too few to lead", "bowl to 31–32 °C"),
    ("crystals melted away", "down to 27–28 °C"),
    ("compound coating", "free of grease"),
    ("drop of water", "bone dry"),
    ("hot enough to burn", "gently to 45–50 °C"),
  ]
  for i, text in tab.texts(css("article")) {
    expect text.contains(phrases[i].0) and text.contains(phrases[i].1)
  }
}

test "answers that disagree get the nearest causes, and what counts against each" {
  tab = open_tab("/")
  answer(tab, ["On a cool bench", "In patches", "Thick and ridged"])
  expect verdict(tab) == ["No one cause fits every answer", "Not certain"]
  expect tab.texts(css("#finding h4")) == [
    "Too little stirring",
    "Over-crystallised",
    "Too little seed",
    "Moisture in the bowl",
    "Scorching",
  ]
  (time, coat) = ("Doesn't fit No. 2: In patches", "Doesn't fit No. 3: Thick and ridged")
  expect tab.texts(css(".against")) == [coat, time, coat, time, time]
}

test "if Nothing wrong only comes nearest, she's told not to use the bowl yet" {
  tab = open_tab("/")
  answer(tab, flawless[..7] + ["Can't tell", "Burnt"])
  expect verdict(tab) == ["No one cause fits every answer", "Not certain"]
  expect tab.texts(css("#finding h4")) == ["Scorching"]
  change_to(tab, "Gone at once")
  expect verdict(tab) == ["No one cause fits every answer", "Not certain"]
  expect tab.texts(css("#finding h4"))
    == ["Nothing wrong", "Too little stirring", "Stray fat or oil"]
  expect tab.texts(css("article li")).first() == "Don't use it until a fresh strip has passed."
  expect not tab.screen().contains("Use it now.")
  change_to(tab, "Slow and creamy")
  expect tab.texts(css("article li")).first() == "Use it now."
}

test "while a fault stands beside Nothing wrong, she's told not to use the bowl yet" {
  tab = open_tab("/")
  pass_over_all(tab)
  expect tab.texts(css("article li")).first() == "Don't use it until a fresh strip has passed."
}

test "changing an answer withdraws the finding" {
  tab = open_tab("/")
  answer(tab, ["On a cool bench", "Very late", "Pale streaks"])
  expect verdict(tab) == ["Overheating", "Yes"]
  change_to(tab, "Late")
  expect verdict(tab).is_empty() and tab.count(css(".ringed")) == 0
}

test "the remedy and the tempering curve follow the kind of chocolate" {
  tab = open_tab("/")
  answer(tab, ["On a cool bench", "Very late", "Pale streaks"])
  expect tab.texts(css(".curve b")) == ["45–50 °C", "27–28 °C", "31–32 °C"]
  expect tab.texts(css(".curve small")) == ["113–122 °F", "81–82 °F", "88–90 °F"]
  expect tab.attribute(css(".curve .line"), "d")
    == "M0 3H150C200 3 200 69 250 69H350C400 69 400 57 450 57H600"
  tab.click("White")
  expect tab.texts(css(".curve b")) == ["40–43 °C", "25–26 °C", "28–29 °C"]
  expect tab.has_text(css("article"), "down to 25–26 °C (77–79 °F)")
  expect tab.has_text(css("article"), "Warm it gently to 28–29 °C (82–84 °F)")
}

test "a chilled strip that's firm may still be short of crystals, and the melt decides" {
  tab = open_tab("/")
  answer(tab, ["Fridge or damp air", "Thin and level", "Dull all over", "Pale streaks"])
  answer(tab, ["Dry and hard"])
  expect tab.texts(css(".standing")) == ["Over-crystallised", "Too little seed", "Overheating"]
  expect asked(tab).first() == "How does it feel when rubbed?"
  answer(tab, ["Smooth", "Sharp snap", "Gone at once"])
  expect verdict(tab) == ["2 causes remain", "Yes"]
  expect tab.texts(css("#finding h4")) == ["Too little seed", "Overheating"]
  expect tab.count(css(".against")) == 0
  change_to(tab, "Slow and creamy")
  expect verdict(tab) == ["Over-crystallised", "Yes"]
  expect tab.texts(css("#cause-overheated small")) == ["No. 9: Slow and creamy"]
}

test "a chilled strip that's hard and then greasy isn't put down to fat alone" {
  tab = open_tab("/")
  answer(tab, ["Fridge or damp air", "Thin and level", "Dull all over", "One even colour"])
  answer(tab, ["Dry and hard", "Greasy", "Soft break", "Can't tell"])
  expect verdict(tab) == ["3 causes remain", "Not certain"]
  expect tab.texts(css("#finding h4")) == ["Too little seed", "Overheating", "Stray fat or oil"]
}

test "a strip that may have been chilled can be firm and still short of crystals" {
  tab = open_tab("/")
  answer(tab, ["Can't tell"])
  expect tab.count(css(".standing")) == 10
  expect tab.texts(css("#check-time em")) == ["Skipped: timing only counts on a cool bench"]
  expect asked(tab).first() == "How does the coat lie?"
  answer(tab, ["Thin and level", "Dull all over", "Pale streaks", "Dry and hard"])
  expect tab.texts(css(".standing")) == ["Over-crystallised", "Too little seed", "Overheating"]
  expect asked(tab).first() == "How does it feel when rubbed?"
  answer(tab, ["Smooth", "Sharp snap", "Gone at once"])
  expect verdict(tab) == ["2 causes remain", "Yes"]
  expect tab.texts(css(".caution, #finding h4"))
    == [fridge_caution, "Too little seed", "Overheating"]
}

test "a strip that may have been chilled has the caution, unless it's stamped No" {
  tab = open_tab("/")
  answer(tab, [each("Fridge or damp air", "Can't tell")])
  pass_over_all(tab)
  expect verdict(tab).last() == "Not certain" and tab.texts(css(".caution")) == [fridge_caution]
  change_to(tab, "Burnt")
  expect verdict(tab) == ["Scorching", "No"] and tab.count(css(".caution")) == 0
}

test "a hard strip that is known not to be chilled has enough crystals" {
  tab = open_tab("/")
  place = each("On a cool bench", "Somewhere warm")
  answer(tab, [place])
  if place != "Somewhere warm" { pass_over(tab, 1) }
  answer(tab, ["Thin and level", "Dull all over", "Pale streaks", "Dry and hard"])
  expect verdict(tab) == ["Over-crystallised", "Yes"]
}

test "a strip from the fridge only passes once it has melted well, and comes with a caution" {
  tab = open_tab("/")
  for (place, cautions) in [("Fridge or damp air", 1), ("Somewhere warm", 0)] {
    change_to(tab, place)
    answer(tab, flawless[2..])
    if place == "Fridge or damp air" { answer(tab, ["Slow and creamy"]) }
    expect verdict(tab) == ["Nothing wrong", "No need"] and tab.count(css(".caution")) == cautions
  }
}

test "a bowl isn't written off until she tastes something wrong" {
  tab = open_tab("/")
  answer(tab, ["On a cool bench", "Late", "Thin and level", "Even shine", "One even colour"])
  answer(tab, ["Dry and hard", "Can't tell"])
  expect verdict(tab) == ["Stray fat or oil", "Not certain"]
  expect tab.texts(css(".taste-first, article li:first-child"))
    == [keep_the_bowl, "Add no more seed, since it would be wasted."]
  change_to(tab, "Oily or waxy")
  expect verdict(tab) == ["Stray fat or oil", "No"] and tab.count(css(".taste-first")) == 0
}

test "if every cause that remains ruins the bowl, she isn't sent to try them in turn" {
  tab = open_tab("/")
  answer(tab, ["On a cool bench", "Late", "Thick and ridged", "Dull all over", "Dark specks"])
  answer(tab, ["Dry and hard", "Rough", "Can't tell"])
  expect verdict(tab) == ["2 causes remain", "Not certain"]
  expect tab.texts(css(".taste-first, #finding h4"))
    == [keep_the_bowl, "Moisture in the bowl", "Scorching"]
  expect tab.count(css(".approach")) == 0
  for (taste, cause) in [("Gritty", "Moisture in the bowl"), ("Burnt", "Scorching")] {
    change_to(tab, taste)
    expect verdict(tab) == [cause, "No"] and tab.count(css(".taste-first")) == 0
  }
}

test "a ruinous cause that only comes nearest has to be confirmed by taste" {
  tab = open_tab("/")
  answer(tab, ["On a cool bench", "Late", "Thick and ridged"])
  if each(true, false) {
    answer(tab, ["Even shine"])
  } else {
    answer(tab, ["Dull in places", "Slow and creamy"])
  }

  expect verdict(tab) == ["No one cause fits every answer", "Not certain"]
  expect tab.texts(css("article:has(.lost) li")).first() == taste_first
}

test "a ruinous cause that stands beside a harmless one has to be confirmed by taste" {
  tab = open_tab("/")
  answer(tab, acrid[..5])
  pass_over(tab, 2)
  expect tab.texts(css("article:has(.lost) li"))[..2]
    == [taste_first, "Add no more seed, since it would be wasted."]
  change_to(tab, "Oily or waxy")
  expect tab.texts(css("article li")).first() == "Add no more seed, since it would be wasted."
}

test "a bad taste outranks every answer that disagrees with it" {
  (taste, cause) = each(("Burnt", "Scorching"), ("Gritty", "Moisture in the bowl"))
  tab = open_tab("/")
  answer(tab, acrid)
  change_to(tab, taste)
  expect verdict(tab) == ["No one cause fits every answer", "Not certain"]
  expect tab.texts(css(".taste-first, #finding h4")) == [keep_the_bowl, cause]
  expect tab.has_text(css(".summary"), "The taste counts most")
  expect tab.texts(css(".against")) == [
    "Doesn't fit No. 2: Very late",
    "Doesn't fit No. 6: Soft or melting",
    "Doesn't fit No. 7: Greasy",
    "Doesn't fit No. 8: Bends",
  ]
  expect not tab.screen().contains("can be tempered again") and not tab.is_visible(css(".curve"))
  expect tab.texts(css(".tally")) == ["0 of 10 left"]
}

test "an oily taste outranks the look of the strip" {
  tab = open_tab("/")
  answer(tab, streaky[..8] + ["Oily or waxy"])
  expect verdict(tab) == ["No one cause fits every answer", "Not certain"]
  expect tab.texts(css(".taste-first, #finding h4")) == [keep_the_bowl, "Stray fat or oil"]
  expect tab.texts(css(".against"))
    == ["Doesn't fit No. 4: Dull in places", "Doesn't fit No. 5: Pale streaks"]
}

test "a bad taste that fits every other answer needs no second tasting" {
  tab = open_tab("/")
  answer(tab, acrid)
  change_to(tab, "Oily or waxy")
  expect verdict(tab) == ["Stray fat or oil", "No"]
  expect not tab.screen().contains("taste a fresh strip")
}

test "a clean melt doesn't outrank the other answers" {
  tab = open_tab("/")
  answer(tab, acrid)
  change_to(tab, "Slow and creamy")
  expect verdict(tab) == ["No one cause fits every answer", "Not certain"]
  expect tab.texts(css(".taste-first, #finding h4"))
    == ["Room too warm", "Overheating", "Stray fat or oil"]
  expect tab.has_text(css(".summary"), "These come nearest.")
  expect not tab.screen().contains("The taste counts most")
}

test "a flawless strip that wasn't chilled has passed, and the bowl can be used" {
  tab = open_tab("/")
  answer(tab, [each("Somewhere warm", "On a cool bench")])
  pass_over_to(tab, :coat)
  answer(tab, flawless[2..])
  expect heading(tab) == [
    "Passed",
    "Nothing wrong",
    "The chocolate is in temper. It has enough of the right crystals to set glossy and hard.",
  ]
  expect tab.texts(css("article li")).first() == "Use it now."
}

test "a flawless strip that may have been chilled hasn't passed" {
  tab = open_tab("/")
  answer(tab, [each("Can't tell", "Fridge or damp air")])
  answer(tab, flawless[2..] + ["Slow and creamy"])
  expect heading(tab) == ["No fault seen", "Nothing wrong", no_fault_seen, fridge_caution]
  expect verdict(tab) == ["Nothing wrong", "No need"] and not vouches_for_the_bowl(tab)
  expect tab.texts(css("article li")).first() == "Don't use it until a fresh strip has passed."
}

test "the chocolate isn't said to be in temper while a fault stands beside Nothing wrong" {
  tab = open_tab("/")
  answer(tab, [each("On a cool bench", "Can't tell")])
  pass_over_all(tab)
  expect tab.texts(css("article header > *"))[..2] == ["Nothing wrong", no_fault_seen]
  expect not vouches_for_the_bowl(tab)
}

test "if Nothing wrong only comes nearest, the bowl only may be in temper" {
  tab = open_tab("/")
  answer(tab, ["Somewhere warm"])
  answer(tab, flawless[2..7] + ["Crumbles"])
  expect tab.texts(css("article header > *"))[..3]
    == ["Nothing wrong", "The bowl may be in temper.", "Doesn't fit No. 8: Crumbles"]
  expect not vouches_for_the_bowl(tab)
}

test "a damp strip is put down to condensation, and is never rubbed or broken" {
  tab = open_tab("/")
  tab.click("Milk")
  answer(tab, damp)
  expect heading(tab) == [
    "Likely fault",
    "Condensation",
    "Damp settled on the strip and drew sugar to its surface. The bowl is probably fine.",
    fridge_caution,
  ]
  expect verdict(tab) == ["Condensation", "Yes"]
  expect tab.texts(css("article li")).first()
    == "Hold the bowl at 29–30 °C (84–86 °F), and keep this strip out of it."
  expect tab.texts(css(".curve b")) == ["40–45 °C", "26–27 °C", "29–30 °C"]
  expect tab.texts(css(".condition")) == ["still whole"]
}

test "a scorched bowl is written off, and she's told how gently to melt the next" {
  tab = open_tab("/")
  tab.click("White")
  answer(tab, ["On a cool bench", "Late", "Lumpy", "Dull all over", "Dark specks", "Dry and hard"])
  answer(tab, ["Smooth", "Burnt"])
  expect verdict(tab) == ["Scorching", "No"]
  expect tab.texts(css("article li:last-child, .prospects")) == [
    "Start again with new chocolate, and melt it gently to 40–43 °C (104–109 °F).",
    "It won't temper again. If it tastes burnt, throw it away.",
  ]
}
