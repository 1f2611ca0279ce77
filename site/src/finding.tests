import ./evidence { next_check }
import ./record { Strip }
import ./signs { signs_of }
import ./slip { Slip }

test "a burnt taste is named alone, even when every other answer points elsewhere" {
  answers: List<Answer> = [
    :saw(:cool_bench), :saw(:very_late), :saw(:soft), :saw(:greasy), :saw(:burnt),
  ]
  expect conclude(answers, none) == Finding {
    answers,
    causes: [:scorched],
    is_exact: false,
    outlook: :uncertain,
    is_ruin_unconfirmed: true,
  }
}

test "when no cause fits a chilled strip, its firmness keeps none from coming nearest" {
  answers: List<Answer> = [
    :saw(:fridge), :saw(:level), :saw(:dull), :saw(:streaks), :saw(:hard), :saw(:rough),
  ]
  expect conclude(answers, none).causes == [:condensation, :over_seeded, :under_seeded, :overheated]
  expect against(:overheated, answers) == [:saw(:rough)]
}

test "the causes that best explain the last answer allow for the cold too" {
  answers: List<Answer> = [
    :saw(:fridge), :saw(:thick), :saw(:specks), :saw(:soft), :saw(:rough), :saw(:sharp_snap),
  ]
  expect conclude(answers, none).causes.has(each(:under_seeded, :overheated, :stray_fat))
}

test "a check that the cold would have blunted is still worth a try on a fresh strip" {
  answers: List<Answer> = [
    :saw(:fridge), :saw(:level), :saw(:dull), :saw(:unmarked), :cant_tell(:touch), :saw(:greasy),
  ]
  expect worth_another_try(answers) == [:touch]
}

test "a check is only worth another try if it could part the causes that are left" {
  answers: List<Answer> = [
    :saw(:cool_bench), :saw(:very_late), :cant_tell(:coat), :cant_tell(:melt),
  ]
  expect worth_another_try(answers) == [:melt]
}

test "however she answers, the slip ends by naming a cause" (picks: [u8; 9]) {
  var answers: List<Answer> = []
  for pick in picks {
    check = next_check(answers) else break
    choices = signs_of(check).map(sign => Answer.saw(sign)) + [Answer.cant_tell(check)]
    answers.push(choices[Int(pick) % choices.size])
  }

  expect next_check(answers) is none
  expect not conclude(answers, none).causes.is_empty()
}

const burnt_before = Strip {
  number: 1,
  verdict: none,
  melt: Answer.saw(:burnt),
  done_next: :nothing,
}

test "a melt that she can't judge doesn't outvote the answer that ruled out the last cause" {
  seen: List<Answer> = [
    :saw(:warm_spot), :saw(:level), :saw(:glossy), :saw(:unmarked), :saw(:hard), :saw(:smooth),
    :saw(:crumbles),
  ]
  found = conclude(seen + [Answer.cant_tell(:melt)], Slip(record: [burnt_before]).doubt())
  expect found.causes == [:in_temper, :under_seeded, :overheated, :stray_fat, :scorched]
}

test "with no melt to go by, a bowl in doubt gets the same checks and causes as any other" (
  picks: [u8; 8],
) {
  var plain = Slip(), doubted = Slip(record: [burnt_before])
  for pick in picks {
    check = plain.asking() else break
    if check == :melt { break }
    expect doubted.asking() == check
    choices = signs_of(check).map(sign => Answer.saw(sign)) + [Answer.cant_tell(check)]
    plain.tick(choices[Int(pick) % choices.size])
    doubted.tick(choices[Int(pick) % choices.size])
  }

  expect doubted.asking() == :melt
  plain.tick(:cant_tell(:melt))
  doubted.tick(:cant_tell(:melt))
  expect conclude(doubted.answers, doubted.doubt()).causes == conclude(plain.answers, none).causes
}
