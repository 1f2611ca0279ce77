// What each cause means, and what to do about it. The strip may be in pieces by now, so a remedy
// only ever asks for a fresh one.
import ./causes { Cause }
import ./chocolate { Chocolate }
import ./doubt { Doubt }
import ./evidence { Answer }
import ./finding { Finding, conclude, is_tasted }

const use_it_now = "Use it now."

const taste_first =
  "Keep the bowl, and taste a fresh strip. Go on only if that confirms this fault."

// What's printed above a cause that stands alone.
pub fn caption(cause: Cause, found: Finding) -> Str {
  if cause != :in_temper { return "Likely fault" }
  if found.has_passed() { "Passed" } else { "No fault seen" }
}

// While the bowl is in doubt, no cause says that it may be fine.
pub fn explanation(cause: Cause, found: Finding) -> Text {
  claim result.contains("The chocolate is in temper")
    == (cause == :in_temper and found.has_passed())

  meant = meaning(cause, found.has_passed(), found.is_exact)
  if reassurance(cause) is some(comfort) and not found.is_in_doubt() {
    "{meant} {comfort}"
  } else {
    meant
  }
}

table meaning(cause: Cause, has_passed: Bool, is_exact: Bool) -> Str {
  :in_temper     | true | _    => "The chocolate is in temper. It has enough of the right crystals to set glossy and hard."
  :in_temper     | _    | true => "This strip showed no fault, but that doesn't prove the bowl."
  :in_temper     | _    | _    => "The bowl may be in temper."
  :warm_room     | _    | _    => "The strip cooled too slowly to set well."
  :condensation  | _    | _    => "Damp settled on the strip and drew sugar to its surface."
  :under_stirred | _    | _    => "The crystals are there, but the bowl has warm and cool pockets that set differently."
  :over_seeded   | _    | _    => "The bowl got too cool or stood too long, and has grown too many crystals."
  :under_seeded  | _    | _    => "There are some good crystals, but too few to lead the rest as it sets."
  :overheated    | _    | _    => "The bowl was too warm after seeding, and the good crystals melted away."
  :stray_fat     | _    | _    => "Oil, butter or compound coating has got in, and keeps the cocoa butter from setting hard."
  :moisture      | _    | _    => "Steam or a drop of water has got in, and made the sugar clump."
  :scorched      | _    | _    => "Some of it got hot enough to burn the cocoa, milk or sugar."
}

// These faults lie in where the strip set, and not in the bowl.
table reassurance(cause: Cause) -> Str? {
  :warm_room    => "The bowl itself may be fine."
  :condensation => "The bowl is probably fine."
  else          => none
}

// What to do with the bowl, which depends on how sure the finding is of this cause.
pub fn steps(cause: Cause, chocolate: Chocolate, found: Finding) -> List<Text> {
  claim result.has(use_it_now) == (cause == :in_temper and found.has_passed())

  // She's never told to give up a bowl for a fault that she hasn't tasted. The remedy begins by
  // sending her to taste, unless the finding says that above all its remedies.
  claim (result.first() == taste_first)
    == not (cause.can_retemper or is_tasted(cause, found.answers) or found.is_ruin_unconfirmed)

  remedy = remedy_for(cause, chocolate, found.has_passed())
  fits_the_melt = found.answers.any(
    answer => answer.is_judged_melt() and not answer.rules_out(cause, found.answers)
  )
  if cause.can_retemper or fits_the_melt or found.is_ruin_unconfirmed { return remedy }

  caution: List<Text> = [taste_first]
  caution + remedy
}

// She may read only the top of the finding, so that vouches for the bowl just when the remedy does.
pub proof fn passed_just_when_ready_to_use(
  cause: Cause,
  chocolate: Chocolate,
  answers: [Answer],
  doubt: Doubt?,
) {
  spec found = conclude(answers, doubt)
  spec says_use_it = steps(cause, chocolate, found).has(use_it_now)
  claim (caption(cause, found) == "Passed") == says_use_it
  claim explanation(cause, found).contains("The chocolate is in temper") == says_use_it

  // The cause then stands alone, so its caption is shown.
  claim if says_use_it { found.is_exact and found.causes == [cause] }
}

fn remedy_for(cause: Cause, chocolate: Chocolate, has_passed: Bool) -> List<Text> {
  working = chocolate.working.in_both()
  match cause {
    :in_temper => [
      if has_passed { use_it_now } else { "Don't use it until a fresh strip has passed." },
      "Hold it at {working}, and stir it every few minutes.",
    ]
    :warm_room => [
      "Hold the bowl at {working}, and add nothing to it.",
      "Set a fresh strip somewhere at 18–20 °C (64–68 °F).",
    ]
    :condensation => [
      "Hold the bowl at {working}, and keep this strip out of it.",
      "Set a fresh strip on a cool, dry bench, away from the fridge and any steam.",
    ]
    :under_stirred => [
      "Scrape down the sides and the bottom, and stir slowly for two minutes.",
      "When it reads {working} all through, dip a fresh strip.",
    ]
    :over_seeded => [
      "Warm it for five seconds at a time, or stir in a little warm, untempered chocolate.",
      "Stop as soon as it flows, at no more than {working}.",
      "Dip a fresh strip.",
    ]
    :under_seeded => [
      "Bring the bowl to {working}.",
      "Stir in finely grated tempered chocolate, about 10 g for every 500 g.",
      "Keep stirring until it's smooth, and then dip a fresh strip.",
    ]
    :overheated => [
      "Take the bowl off the heat.",
      "Stir in finely chopped tempered chocolate, a handful at a time, until it's down to {chocolate.cooling.in_both()}.",
      "Warm it gently to {working}, lift out any lumps, and dip a fresh strip.",
    ]
    :stray_fat => [
      "Add no more seed, since it would be wasted.",
      "Label this batch, and put it aside.",
      "Start again with new chocolate, and a bowl and spatula that are free of grease.",
    ]
    :moisture => [
      "Move the bowl away from the steam. More heat won't loosen it.",
      "Whisk in hot cream, a spoonful at a time, until it's smooth.",
      "Start again with new chocolate, in a bowl that's bone dry.",
    ]
    :scorched => [
      "Take the bowl off the heat, and don't mix it with good chocolate.",
      "Start again with new chocolate, and melt it gently to {chocolate.melting.in_both()}.",
    ]
  }
}

pub fn prospects(cause: Cause, found: Finding) -> Str {
  claim if found.is_in_doubt() {
    not result.contains("unharmed") and not result.contains("can be tempered again")
  } else {
    result == usual_prospects(cause)
  }

  if cause.can_retemper and found.is_in_doubt() {
    "Not known until a strip melts cleanly."
  } else {
    usual_prospects(cause)
  }
}

table usual_prospects(cause: Cause) -> Str {
  :in_temper                  => "Whatever is left over can be tempered again another day."
  :warm_room or :condensation => "It can be tempered again, but you may not need to."
  :under_stirred or :over_seeded or :under_seeded or :overheated => "The chocolate is unharmed, and can be tempered again."
  :stray_fat                  => "It won't temper again, but it's good for ganache, sauce or baking."
  :moisture                   => "It won't temper again, but it makes a good ganache or sauce."
  :scorched                   => "It won't temper again. If it tastes burnt, throw it away."
}

test "the words agree with the rule about what can be tempered again" {
  for cause in Cause.all {
    expect usual_prospects(cause).contains("can be tempered again") == cause.can_retemper
    expect usual_prospects(cause).contains("won't temper again") != cause.can_retemper
  }
}
