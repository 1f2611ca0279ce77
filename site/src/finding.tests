import ./evidence { next_check }
import ./signs { signs_of }

test "a burnt taste is named alone, even when every other answer points elsewhere" {
  answers: List<Answer> = [
    :saw(:cool_bench), :saw(:very_late), :saw(:soft), :saw(:greasy), :saw(:burnt),
  ]
  expect conclude(answers, none)
    == Finding { causes: [:scorched], is_exact: false, outlook: :uncertain, needs_tasting: true }
}

test "when no cause fits a chilled strip, its firmness keeps none from coming nearest" {
  answers: List<Answer> = [
    :saw(:fridge), :saw(:level), :saw(:dull), :saw(:streaks), :saw(:hard), :saw(:rough),
  ]
  expect conclude(answers, none).causes == [:condensation, :over_seeded, :under_seeded, :overheated]
  expect against(:overheated, answers) == [:saw(:rough)]
}

test "the causes that best explain the last answer allow for the cold too" {
  answers: List<Answer> = [
    :saw(:fridge), :saw(:thick), :saw(:specks), :saw(:soft), :saw(:rough), :saw(:sharp_snap),
  ]
  expect conclude(answers, none).causes.has(each(:under_seeded, :overheated, :stray_fat))
}

test "a check that the cold would have blunted is still worth a try on a fresh strip" {
  answers: List<Answer> = [
    :saw(:fridge), :saw(:level), :saw(:dull), :saw(:unmarked), :cant_tell(:touch), :saw(:greasy),
  ]
  expect worth_another_try(answers) == [:touch]
}

test "a check is only worth another try if it could part the causes that are left" {
  answers: List<Answer> = [
    :saw(:cool_bench), :saw(:very_late), :cant_tell(:coat), :cant_tell(:melt),
  ]
  expect worth_another_try(answers) == [:melt]
}

test "however she answers, the slip ends by naming a cause" (picks: [u8; 9]) {
  var answers: List<Answer> = []
  for pick in picks {
    check = next_check(answers) else break
    choices = signs_of(check).map(sign => Answer.saw(sign)) + [Answer.cant_tell(check)]
    answers.push(choices[Int(pick) % choices.size])
  }

  expect next_check(answers) is none
  expect not conclude(answers, none).causes.is_empty()
}
