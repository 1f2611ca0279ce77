// What follows from a list of answers: which causes still stand, and what to ask next.
import ./causes { Cause }
import ./checks { Check }
import ./key { can_show, tells_apart }
import ./signs { Sign }

pub type Answer = saw(Sign) | cant_tell(Check)

pub fn Answer.check(self) -> Check {
  match self {
    :saw(sign) => sign.check
    :cant_tell(check) => check
  }
}

pub fn Answer.label(self) -> Str {
  match self {
    :saw(sign) => sign.label
    :cant_tell(_) => "Can't tell"
  }
}

pub fn Answer.citation(self) -> Text { "No. {@check().number()}: {@label()}" }

pub fn Answer.is_bad_taste(self) -> Bool { self is :saw(:oily | :gritty | :burnt) }

// A melt that she could judge, whether it was clean or bad.
pub fn Answer.is_judged_melt(self) -> Bool { self is :saw(sign) and sign.check == :melt }

// If she doesn't know where the strip set, it may have been in the fridge.
pub fn may_be_chilled(answers: [Answer]) -> Bool {
  claim result == any answer in answers { answer is :saw(:fridge) | :cant_tell(:place) }

  answers.has(:saw(:fridge)) or answers.has(:cant_tell(:place))
}

// What an answer rules out depends on the slip's other answers, which say where the strip set.
pub fn Answer.rules_out(self, cause: Cause, answers: [Answer]) -> Bool {
  claim result == match self {
    :cant_tell(_) => false
    :saw(sign) => not can_show(cause, sign, may_be_chilled(answers))
  }

  self is :saw(sign) and not can_show(cause, sign, may_be_chilled(answers))
}

// The causes that no answer has ruled out.
pub fn standing(answers: [Answer]) -> List<Cause> {
  claim every cause: Cause {
    result.has(cause) == every answer in answers {
      if answer is :saw(sign) { can_show(cause, sign, may_be_chilled(answers)) }
    }
  }

  Cause.all.filter(cause => not answers.any(answer => answer.rules_out(cause, answers)))
}

pub proof fn cant_tell_eliminates_nothing(answers: [Answer], check: Check, after: [Answer]) {
  require after == answers + [Answer.cant_tell(check)]
  claim every cause in standing(answers) { standing(after).has(cause) }

  // It brings none back either, since the place is asked before anything that the cold excuses.
  claim if check != :place or answers.is_empty() {
    every cause in standing(after) { standing(answers).has(cause) }
  }
}

// Nor does it let the other answers eliminate more. Whatever she would have seen, each cause that
// would then have stood still does.
pub proof fn cant_tell_allows_for_every_sign(
  unsure: [Answer],
  sure: [Answer],
  at: Int,
  sign: Sign,
) {
  require sure.size == unsure.size and 0 <= at < sure.size
  require sure[at] == :saw(sign) and unsure[at] == :cant_tell(sign.check)
  require every other in 0..sure.size { other == at or sure[other] == unsure[other] }
  claim every cause in standing(sure) { standing(unsure).has(cause) }
}

// The first answer that ruled a cause out.
pub fn ruled_out_by(answers: [Answer], cause: Cause) -> Answer? {
  claim (result is none) == standing(answers).has(cause)
  claim if result is some(answer) {
    any at in 0..answers.size {
      answers[at] == answer
        and answer.rules_out(cause, answers)
        and every earlier in 0..at { not answers[earlier].rules_out(cause, answers) }
    }
  }

  answers.first_where(answer => answer.rules_out(cause, answers))
}

// Why the slip passes over a check.
pub table Skip  | reason: Str {
  no_difference | "Not needed: it wouldn't help choose a cause"
  unfair_timing | "Skipped: timing only counts on a cool bench"
  no_cause_left | "Not asked: no cause fits the answers above"
}

// Why a check isn't worth making after these answers, or none if it is.
pub fn reason_to_skip(check: Check, answers: [Answer]) -> Skip? {
  // A fridge sets bad chocolate quickly, and a warm room sets good chocolate slowly.
  if check == :time and (may_be_chilled(answers) or answers.has(:saw(:warm_spot))) {
    return :unfair_timing
  }

  causes = standing(answers)
  if causes.is_empty() { return :no_cause_left }

  // She is asked to taste before a bowl is written off, even if only one cause is left.
  if check == :melt and causes.any(cause => not cause.can_retemper) { return none }
  if tells_apart(check, causes, may_be_chilled(answers)) { none } else { :no_difference }
}

// Whether a check is needed goes by the same rule as the margin. It helps if some answer to it
// would rule through one standing cause and leave another.
spec fn would_help(check: Check, answers: [Answer]) -> Bool {
  any sign: Sign {
    sign.check == check
      and any cause in standing(answers) { Answer.saw(sign).rules_out(cause, answers) }
      and any cause in standing(answers) { not Answer.saw(sign).rules_out(cause, answers) }
  }
}

spec fn would_mislead(check: Check, answers: [Answer]) -> Bool {
  check == :time
    and any answer in answers { answer is :saw(:fridge | :warm_spot) | :cant_tell(:place) }
}

pub spec fn is_needed(check: Check, answers: [Answer]) -> Bool {
  could_condemn_the_bowl = check == :melt
    and any cause in standing(answers) { not cause.can_retemper }
  could_condemn_the_bowl or (would_help(check, answers) and not would_mislead(check, answers))
}

pub proof fn skipped_just_when_not_needed(answers: [Answer], check: Check) {
  spec reason = reason_to_skip(check, answers)
  claim (reason is none) == is_needed(check, answers)
  claim (reason == :unfair_timing) == would_mislead(check, answers)

  spec parts_nothing = not (is_needed(check, answers) or would_mislead(check, answers))
  claim (reason == :no_difference) == (parts_nothing and not standing(answers).is_empty())
  claim (reason == :no_cause_left) == (parts_nothing and standing(answers).is_empty())
}

// A check is due if it's needed, and comes after all those that have been answered.
spec fn is_due(check: Check, answers: [Answer]) -> Bool {
  is_needed(check, answers) and every answer in answers { answer.check().number() < check.number() }
}

// The check that these answers call for next, if any.
pub fn next_check(answers: [Answer]) -> Check? {
  claim (result is none) == every check: Check { not is_due(check, answers) }
  claim if result is some(asked) {
    is_due(asked, answers) and every check: Check {
      if is_due(check, answers) { asked.number() <= check.number() }
    }
  }

  Check.all.first_where(
    check => is_after(check, answers) and reason_to_skip(check, answers) is none
  )
}

fn is_after(check: Check, answers: [Answer]) -> Bool {
  answers.all(answer => answer.check().number() < check.number())
}

// Throwing away a good bowl is the costliest mistake that the key could lead to.
pub proof fn never_written_off_without_the_melt(answers: [Answer], cause: Cause) {
  require next_check(answers) is none and standing(answers).has(cause) and not cause.can_retemper
  claim any answer in answers { answer.check() == :melt }
  claim not answers.has(:saw(:creamy)) and not answers.has(:saw(:instant))
}

// The next costliest is moulding a whole batch from a bad one.
pub proof fn never_passed_with_a_defect(answers: [Answer], sign: Sign) {
  require standing(answers).has(:in_temper) and answers.has(:saw(sign)) and sign.check != :place
  claim sign is :on_time | :level | :glossy | :unmarked | :hard | :smooth | :sharp_snap | :creamy
}

// Nor is she sent to mend a bowl whose strip showed nothing wrong, wherever it set.
pub proof fn never_failed_without_a_defect(answers: [Answer]) {
  require every answer in answers {
    answer is :cant_tell(_)
      or answer.check() == :place
      or answer
        is :saw(:on_time | :level | :glossy | :unmarked | :hard | :smooth | :sharp_snap | :creamy)
  }

  claim standing(answers).has(:in_temper)
}
