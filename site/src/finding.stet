// What a finished slip concludes.
import ./causes { Cause }
import ./checks { Check }
import ./evidence { Answer, ruled_out_by, standing }
import ./key { tells_apart }

// Whether the chocolate can be tempered again.
pub type Outlook = no_need | yes | no | uncertain

pub data Finding {
  // Every cause that fits all the answers, or if there's none, those that come nearest.
  causes: List<Cause>,
  is_exact: Bool,
  outlook: Outlook,
  // Only ruinous causes remain, but she hasn't tasted anything wrong.
  needs_tasting: Bool = false,
}

pub fn conclude(answers: [Answer]) -> Finding {
  spec left = standing(answers)
  spec all_ruinous = not left.is_empty() and every cause in left { not cause.can_retemper }
  spec bad_taste = any answer in answers { answer is :saw(:oily | :gritty | :burnt) }
  claim result.is_exact == not left.is_empty()
  claim if result.is_exact { result.causes == left } else { result.outlook == :uncertain }
  claim (result.outlook == :no) == (all_ruinous and bad_taste)
  claim result.needs_tasting == (all_ruinous and not bad_taste)
  claim (result.outlook is :yes | :no_need)
    == (result.is_exact and every cause in left { cause.can_retemper })
  claim (result.outlook == :no_need) == (left == [Cause.in_temper])

  causes = standing(answers)
  if causes.is_empty() {
    Finding { causes: nearest(answers), is_exact: false, outlook: :uncertain }
  } else if causes.all(cause => not cause.can_retemper) and not tasted_wrong(answers) {
    Finding { causes, is_exact: true, outlook: :uncertain, needs_tasting: true }
  } else {
    Finding { outlook: outlook_for(causes), causes, is_exact: true }
  }
}

fn tasted_wrong(answers: [Answer]) -> Bool {
  answers.any(answer => answer is :saw(:oily | :gritty | :burnt))
}

fn outlook_for(causes: [Cause]) -> Outlook {
  if causes == [Cause.in_temper] { return :no_need }
  if causes.all(cause => cause.can_retemper) { return :yes }
  if causes.any(cause => cause.can_retemper) { :uncertain } else { :no }
}

// The slip stops at the answer that rules out the last cause, so that answer would be outvoted by
// the rest. But a burnt taste mustn't be ignored, so its own best explanations are named too.
fn nearest(answers: [Answer]) -> List<Cause> {
  last = answers.last() else return []
  overall = least_contradicted(Cause.all, answers)
  fitting_last = Cause.all.filter(cause => not last.rules_out(cause, answers))
  for_last = least_contradicted(fitting_last, answers)
  Cause.all.filter(cause => overall.has(cause) or for_last.has(cause))
}

fn least_contradicted(causes: [Cause], answers: [Answer]) -> List<Cause> {
  fewest = causes.map(cause => against(cause, answers).size).min()
  causes.filter(cause => against(cause, answers).size == fewest)
}

pub fn against(cause: Cause, answers: [Answer]) -> List<Answer> {
  answers.filter(answer => answer.rules_out(cause, answers))
}

// The checks that she couldn't answer, and that might narrow the finding on a fresh strip. She's
// told to set that one on the bench, even if this one was chilled.
pub fn worth_another_try(answers: [Answer]) -> List<Check> {
  causes = standing(answers)
  Check.all.filter(
    check => answers.has(:cant_tell(check)) and tells_apart(check, causes, is_chilled: false)
  )
}

// Only her own tongue can condemn a bowl. A melt that she couldn't judge counts for nothing.
pub proof fn written_off_only_by_a_bad_taste(answers: [Answer]) {
  require conclude(answers).outlook == :no
  claim any answer in answers { answer is :saw(:oily | :gritty | :burnt) }
}

// Cold makes any chocolate firm. So a chilled strip's firmness is never held against a cause that
// leaves chocolate soft, and it takes some other answer to rule one out.
pub proof fn cold_never_clears_soft_chocolate(answers: [Answer], cause: Cause) {
  require answers.has(:saw(:fridge)) and cause is :under_seeded | :overheated | :stray_fat
  claim every answer in against(cause, answers) {
    answer is not :saw(:hard | :smooth | :sharp_snap)
  }

  claim if ruled_out_by(answers, cause) is some(answer) { against(cause, answers).has(answer) }
  claim if against(cause, answers).is_empty() { conclude(answers).causes.has(cause) }
}
