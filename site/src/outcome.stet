// What a slip comes to, given both its answers and its bowl's record.
import ./causes { Cause }
import ./chocolate { Chocolate }
import ./evidence { standing }
import ./finding { conclude, fits_last, is_tasted }
import ./record { Treatment, Verdict }
import ./remedies { caption, steps }
import ./slip { Slip }

pub fn verdict_of(slip: Slip) -> Verdict? {
  spec found = conclude(slip.answers, slip.doubt())
  claim (result is none) == (slip.asking() is not none)
  claim if result is some(said) {
    said.causes == found.causes and said.outlook == found.outlook
  }

  claim if result is some(said) { said.has_passed == (caption(:in_temper, found) == "Passed") }

  if slip.asking() is not none { return none }
  concluded = conclude(slip.answers, slip.doubt())
  Verdict {
    causes: concluded.causes,
    outlook: concluded.outlook,
    has_passed: concluded.has_passed(),
  }
}

// What she can say that she did after this slip.
pub fn treatments(slip: Slip) -> List<Treatment> {
  claim result.has(:nothing) and result.has(:tempered_again) and result.has(:new_bowl)
  claim every cause: Cause {
    result.has(:remedy(cause))
      == (cause != :in_temper
        and cause.can_retemper
        and verdict_of(slip) is some(said)
        and said.causes.has(cause))
  }

  named = verdict_of(slip)?.causes else []
  faults = named.filter(cause => cause != :in_temper and cause.can_retemper)
  [Treatment.nothing]
    + faults.map(cause => Treatment.remedy(cause))
    + [Treatment.tempered_again, :new_bowl]
}

// Moulding a batch from a bowl that tasted wrong is the harm that the record is there to prevent.
pub proof fn never_passed_until_a_clean_melt(
  slip: Slip,
  at: Int,
  cause: Cause,
  chocolate: Chocolate,
) {
  require 0 <= at < slip.record.size
    and slip.record[at].melt is some(:saw(:oily | :gritty | :burnt))
  require every later in at + 1..slip.record.size {
    slip.record[later].melt is not some(:saw(:creamy | :instant))
  }

  require every answer in slip.answers { answer is not :saw(:creamy | :instant) }

  spec found = conclude(slip.answers, slip.doubt())
  claim caption(cause, found) != "Passed"
  claim not steps(cause, chocolate, found).has("Use it now.")
  claim found.outlook is :no | :uncertain

  // The latest melt that she could judge is that one or a later one, so it's bad too.
  prove slip.doubt() is not none
}

// The same ticks name the same causes, whatever the bowls have been through.
pub proof fn earlier_strips_never_change_the_causes(slip: Slip, other: Slip) {
  require slip.answers == other.answers

  spec named = conclude(slip.answers, slip.doubt()).causes
  claim named == conclude(other.answers, other.doubt()).causes
  claim standing(slip.answers).is_empty() or named == standing(slip.answers)
}

// Once she has tasted something wrong, no other answer can bring in another cause, or any hope of
// tempering the bowl again.
pub proof fn bad_taste_is_never_outvoted(slip: Slip, cause: Cause) {
  require is_tasted(cause, slip.answers)

  spec found = conclude(slip.answers, slip.doubt())
  claim every named: Cause { found.causes.has(named) == (named == cause) }
  claim every named in found.causes { not named.can_retemper }
  claim found.outlook is :no | :uncertain

  // A slip's answers are in order, so the taste is the last of them.
  prove every named: Cause { fits_last(named, slip.answers) == (named == cause) }
}
