fn seen(signs: [Sign]) -> List<Answer> { signs.map(sign => Answer.saw(sign)) }

test "with no answers, every cause stands and the first check is next" {
  expect standing([]).size == 10
  expect next_check([]) == :place
}

test "a strip that stays wet on a cool bench was overheated, or has fat in it" {
  answers = seen([:cool_bench, :very_late])
  expect standing(answers) == [:overheated, :stray_fat]
  expect ruled_out_by(answers, :condensation) == :saw(:cool_bench)
  expect ruled_out_by(answers, :under_seeded) == :saw(:very_late)
}

test "the cold excuses firmness in three causes, and nothing else" {
  for cause in Cause.all {
    excused = Sign.all.filter(
      sign => can_show(cause, sign, is_chilled: true) != can_show(cause, sign, is_chilled: false)
    )
    match cause {
      :under_seeded | :overheated => { expect excused == [:hard, :smooth, :sharp_snap] }
      // Stray fat can be hard and smooth on the bench too.
      :stray_fat => { expect excused == [:sharp_snap] }
      else => { expect excused.is_empty() }
    }
  }
}

test "checks that can't part the remaining causes are passed over" {
  answers = seen([:cool_bench, :very_late])
  expect reason_to_skip(:coat, answers) == :no_difference
  expect next_check(answers) == :marks
}

test "the strip is spared once one cause is left" {
  answers = seen([:cool_bench, :very_late, :streaks])
  expect standing(answers) == [:overheated]
  expect next_check(answers) is none
}

test "the setting time is only asked for where it means something" {
  expect next_check(seen([each(:fridge, :warm_spot)])) == :coat
  expect next_check(seen([:cool_bench])) == :time
  expect next_check([:cant_tell(:place)]) == :coat
}

test "a cause that would write off the bowl is checked by taste" {
  answers = seen([:cool_bench, :late, :thick, :part_dull])
  expect standing(answers) == [:moisture]
  expect next_check(answers) == :melt
}

// Whether some way of going on from these answers ends with just this cause.
fn can_single_out(cause: Cause, answers: List<Answer>) -> Bool {
  check = next_check(answers) else return standing(answers) == [cause]
  Sign.all.any(sign => {
    sign.check == check
      and can_show(cause, sign, may_be_chilled(answers))
      and can_single_out(cause, answers + [Answer.saw(sign)])
  })
}

test "every cause can be the only finding" {
  for cause in Cause.all { expect can_single_out(cause, []) }
}
