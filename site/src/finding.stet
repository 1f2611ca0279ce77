// What a finished slip concludes.
import ./causes { Cause }
import ./checks { Check }
import ./doubt { Doubt, EarlierTaste }
import ./evidence { Answer, may_be_chilled, reason_to_skip, ruled_out_by, standing }
import ./key { tells_apart }
import ./signs { Sign }

// Whether the chocolate can be tempered again.
pub table Outlook | stamp: Str {
  no_need         | "No need"
  yes             | "Yes"
  no              | "No"
  uncertain       | "Not certain"
}

pub data Finding {
  // The answers that it was drawn from.
  answers: List<Answer>,
  // Every cause that fits all the answers, or if there's none, the one that she has tasted, or else
  // those that come nearest.
  causes: List<Cause>,
  is_exact: Bool,
  outlook: Outlook,
  // Only ruinous causes are named, but she has tasted nothing wrong, or her answers disagree.
  is_ruin_unconfirmed: Bool = false,
  earlier_taste: EarlierTaste? = none,
}

// An earlier strip tasted wrong, and she hasn't been able to judge this one's melt.
pub fn Finding.is_in_doubt(self) -> Bool { @earlier_taste is some(:unsettled(_)) }

pub fn Finding.has_passed(self) -> Bool { @outlook == :no_need and not may_be_chilled(@answers) }

// An earlier strip's bad taste can change how sure the finding is, but never which causes it names.
pub fn conclude(answers: [Answer], doubt: Doubt?) -> Finding {
  spec alone = conclude_alone(answers)
  spec tastes_the_same = doubt is some(earlier) and answers.has(earlier.taste)
  spec is_judged = any answer in answers {
    answer is :saw(:creamy | :instant | :oily | :gritty | :burnt)
  }

  claim result.answers == answers
  claim result.causes == alone.causes and result.is_exact == alone.is_exact
  claim result.is_ruin_unconfirmed == (alone.is_ruin_unconfirmed and not tastes_the_same)
  claim result.outlook
    == if tastes_the_same {
      :no
    } else if doubt is none or is_judged {
      alone.outlook
    } else {
      :uncertain
    }

  claim result.is_in_doubt() == (doubt is not none and not is_judged)

  // A bowl passes just when a strip that wasn't chilled has ruled out every fault, and has melted
  // cleanly if the bowl was in doubt.
  spec has_passed = not may_be_chilled(answers)
    and (doubt is none or answers.has(:saw(:creamy)))
    and every other: Cause { standing(answers).has(other) == (other == :in_temper) }
  claim result.has_passed() == has_passed

  found = Finding { ..conclude_alone(answers), earlier_taste: doubt?.after(answers) }
  match found.earlier_taste {
    some(:repeated(_)) => Finding { ..found, outlook: :no, is_ruin_unconfirmed: false }
    some(:unsettled(_)) => Finding { ..found, outlook: :uncertain }
    none => found
  }
}

// What this strip shows by itself.
fn conclude_alone(answers: [Answer]) -> Finding {
  spec left = standing(answers)
  spec all_ruinous = not left.is_empty() and every cause in left { not cause.can_retemper }
  spec bad_taste = any answer in answers { answer is :saw(:oily | :gritty | :burnt) }
  claim result.answers == answers
  claim result.is_exact == not left.is_empty()
  claim if result.is_exact { result.causes == left } else { result.outlook == :uncertain }
  claim if not result.is_exact {
    every cause: Cause {
      result.causes.has(cause)
        == if bad_taste { fits_last(cause, answers) } else { comes_nearest(cause, answers) }
    }
  }

  claim not result.causes.is_empty() and is_easiest_first(result.causes)
  claim (result.outlook == :no) == (all_ruinous and bad_taste)
  claim result.is_ruin_unconfirmed == if bad_taste { left.is_empty() } else { all_ruinous }
  claim (result.outlook is :yes | :no_need)
    == (result.is_exact and every cause in left { cause.can_retemper })
  claim (result.outlook == :no_need) == (left == [Cause.in_temper])

  causes = standing(answers)
  if causes.is_empty() and tasted_wrong(answers) {
    // The melt is the last check, and each bad taste has just one cause.
    tasted = explaining_last(answers)
    Finding {
      answers,
      causes: tasted,
      is_exact: false,
      outlook: :uncertain,
      is_ruin_unconfirmed: true,
    }
  } else if causes.is_empty() {
    Finding { answers, causes: nearest(answers), is_exact: false, outlook: :uncertain }
  } else if causes.all(cause => not cause.can_retemper) and not tasted_wrong(answers) {
    Finding { answers, causes, is_exact: true, outlook: :uncertain, is_ruin_unconfirmed: true }
  } else {
    Finding { answers, outlook: outlook_for(causes), causes, is_exact: true }
  }
}

spec fn is_easiest_first(causes: [Cause]) -> Bool {
  every i in 1..causes.size { Int(causes[i - 1]) < Int(causes[i]) }
}

spec fn comes_nearest(cause: Cause, answers: [Answer]) -> Bool {
  fits_best(cause, answers) or best_explains_last(cause, answers)
}

// No cause has fewer answers against it.
spec fn fits_best(cause: Cause, answers: [Answer]) -> Bool {
  every other: Cause { against(cause, answers).size <= against(other, answers).size }
}

// The same, among the causes that fit the last answer.
spec fn best_explains_last(cause: Cause, answers: [Answer]) -> Bool {
  fits_last(cause, answers) and every other: Cause {
    if fits_last(other, answers) { against(cause, answers).size <= against(other, answers).size }
  }
}

pub spec fn fits_last(cause: Cause, answers: [Answer]) -> Bool {
  unjudged = if answers.size > 1 and answers.last() == :cant_tell(:melt) { 1 } else { 0 }
  answers.get(answers.size - 1 - unjudged) is some(last) and not last.rules_out(cause, answers)
}

// The last answer, passing over a final "Can't tell" at the melt. That can be asked after the last
// cause has been ruled out, and mustn't take the place of the answer that did it.
fn deciding_answer(answers: [Answer]) -> Answer? {
  if answers.size > 1 and answers.last() == :cant_tell(:melt) {
    answers[answers.size - 2]
  } else {
    answers.last()
  }
}

pub fn tasted_wrong(answers: [Answer]) -> Bool { answers.any(answer => answer.is_bad_taste()) }

fn outlook_for(causes: [Cause]) -> Outlook {
  if causes == [Cause.in_temper] { return :no_need }
  if causes.all(cause => cause.can_retemper) { return :yes }
  if causes.any(cause => cause.can_retemper) { :uncertain } else { :no }
}

// The slip stops at the answer that rules out the last cause, so that answer would be outvoted by
// the rest. But it may be the true one, so its own best explanations are named too.
fn nearest(answers: [Answer]) -> List<Cause> {
  claim is_easiest_first(result)
  claim answers.is_empty() or any cause in result { fits_last(cause, answers) }
  claim if not answers.is_empty() {
    every cause: Cause { result.has(cause) == comes_nearest(cause, answers) }
  }

  if answers.is_empty() { return [] }
  overall = least_contradicted(Cause.all, answers)
  fitting_last = explaining_last(answers)
  for_last = least_contradicted(fitting_last, answers)
  prove every cause: Cause { overall.has(cause) == fits_best(cause, answers) }
  prove every cause: Cause { for_last.has(cause) == best_explains_last(cause, answers) }

  // Some cause fits any one answer, so for_last is never empty.
  prove not fitting_last.is_empty()
  prove for_last.has(for_last[0]) and fits_last(for_last[0], answers)
  in_either(overall, for_last)
}

fn explaining_last(answers: [Answer]) -> List<Cause> {
  claim is_easiest_first(result) and result.is_empty() == answers.is_empty()
  claim every cause: Cause { result.has(cause) == fits_last(cause, answers) }

  last = deciding_answer(answers) else return []
  proof some_cause_explains(last, answers)
  Cause.all.filter(cause => not last.rules_out(cause, answers))
}

fn in_either(first: [Cause], second: [Cause]) -> List<Cause> {
  claim is_easiest_first(result)
  claim every cause: Cause { result.has(cause) == (first.has(cause) or second.has(cause)) }

  Cause.all.filter(cause => first.has(cause) or second.has(cause))
}

proof fn some_cause_explains(answer: Answer, answers: [Answer]) {
  claim any cause: Cause { not answer.rules_out(cause, answers) }
}

fn least_contradicted(causes: [Cause], answers: [Answer]) -> List<Cause> {
  claim result.is_empty() == causes.is_empty()
  claim every cause: Cause {
    result.has(cause)
      == (causes.has(cause)
        and every other in causes { against(cause, answers).size <= against(other, answers).size })
  }

  fewest = causes.map(cause => against(cause, answers).size).min()
  causes.filter(cause => against(cause, answers).size == fewest)
}

pub fn against(cause: Cause, answers: [Answer]) -> List<Answer> {
  claim every answer: Answer {
    result.has(answer) == (answers.has(answer) and answer.rules_out(cause, answers))
  }

  claim result.size == answers.count(answer => answer.rules_out(cause, answers))

  answers.filter(answer => answer.rules_out(cause, answers))
}

// The checks that she couldn't answer, and that might narrow the finding on a fresh strip. She's
// told to set that one on the bench, even if this one was chilled.
pub fn worth_another_try(answers: [Answer]) -> List<Check> {
  claim every check: Check {
    result.has(check) == (answers.has(:cant_tell(check)) and would_narrow(check, standing(answers)))
  }

  // Taken in this order, none spoils the fresh strip for the next.
  claim every i in 1..result.size { result[i - 1].number() < result[i].number() }

  causes = standing(answers)
  Check.all.filter(
    check => answers.has(:cant_tell(check)) and tells_apart(check, causes, is_chilled: false)
  )
}

// On a strip from the bench, some answer to the check would rule out one cause and keep another.
spec fn would_narrow(check: Check, causes: [Cause]) -> Bool {
  any sign: Sign {
    sign.check == check
      and any cause in causes { Answer.saw(sign).rules_out(cause, [:saw(:cool_bench)]) }
      and any cause in causes { not Answer.saw(sign).rules_out(cause, [:saw(:cool_bench)]) }
  }
}

// However many answers point elsewhere, the finding has a cause that explains the last one.
pub proof fn last_answer_is_never_ignored(answers: [Answer], doubt: Doubt?) {
  require not answers.is_empty()
  claim any cause in conclude(answers, doubt).causes { fits_last(cause, answers) }
}

// A check is only said to be no help if it couldn't part any two of the causes that the answers so
// far would name, even those that only come nearest.
pub proof fn no_help_is_never_said_falsely(
  answers: [Answer],
  doubt: Doubt?,
  sign: Sign,
  one: Cause,
  other: Cause,
) {
  require reason_to_skip(sign.check, answers) == :no_difference
  require conclude(answers, doubt).causes.has(one) and conclude(answers, doubt).causes.has(other)
  claim Answer.saw(sign).rules_out(one, answers) == Answer.saw(sign).rules_out(other, answers)
}

// Only her own tongue can condemn a bowl. A melt that she couldn't judge counts for nothing.
pub proof fn written_off_only_by_a_bad_taste(answers: [Answer], doubt: Doubt?) {
  require conclude(answers, doubt).outlook == :no
  claim any answer in answers { answer is :saw(:oily | :gritty | :burnt) }
}

pub spec fn is_tasted(cause: Cause, answers: [Answer]) -> Bool {
  any answer in answers {
    (cause, answer) is (:stray_fat, :saw(:oily))
      | (:moisture, :saw(:gritty))
      | (:scorched, :saw(:burnt))
  }
}

// Cold makes any chocolate firm. So if the strip may have been chilled, its firmness is never held
// against a cause that leaves chocolate soft, and it takes some other answer to rule one out.
pub proof fn cold_never_clears_soft_chocolate(answers: [Answer], doubt: Doubt?, cause: Cause) {
  require may_be_chilled(answers) and cause is :under_seeded | :overheated | :stray_fat
  claim every answer in against(cause, answers) {
    answer is not :saw(:hard | :smooth | :sharp_snap)
  }

  claim if ruled_out_by(answers, cause) is some(answer) { against(cause, answers).has(answer) }
  claim if against(cause, answers).is_empty() { conclude(answers, doubt).causes.has(cause) }
}
