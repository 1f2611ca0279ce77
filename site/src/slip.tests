import ./causes { Cause }
import ./evidence { standing }
import ./key { can_show }
import ./signs { signs_of }

// A slip that's asking for this check, with "can't tell" for all those before it. Only a strip from
// the bench is timed.
fn asking(check: Check) -> Slip {
  if check == :time { return after_ticks(Slip(), [:saw(:cool_bench)]) }
  after_ticks(Slip(), Check.all[..Int(check)].map(earlier => Answer.cant_tell(earlier)))
}

test "changing an answer keeps those before it, and clears those after it" {
  slip = after_ticks(Slip(), [:saw(:cool_bench), :saw(:late), :saw(:level), :saw(:on_time)])
  expect slip.answers == [:saw(:cool_bench), :saw(:on_time)]
  expect slip.last_ticked(:coat) == :saw(:level)
}

test "ticking the same box again clears nothing" {
  expect after_ticks(asking(:rub), [:cant_tell(:place)]) == asking(:rub)
}

test "a check can't be answered before its turn" {
  expect after_ticks(Slip(), [:saw(:sharp_snap)]) == Slip()
}

test "every check is made on the strip itself the first time through" {
  for check in Check.all { expect asking(check).can_inspect(check) }
}

test "being told to rub spoils the surface, even if she goes back without answering" {
  expect after_ticks(asking(:touch), [:saw(:level)]).can_inspect(:shine)
  slip = after_ticks(asking(:rub), [:saw(:level)])
  expect next_check(slip.answers) == :shine
  expect not slip.can_inspect(:shine) and slip.can_inspect(:snap)
}

// The strip shows what it does for where it really set, whether or not she knows where that was.
test "true answers always end with the real cause standing" (cause: Cause, picks: [u8; 9]) {
  places = signs_of(:place).filter(sign => can_show(cause, sign, is_chilled: false))
  place = places[each(0..places.size)]
  var slip = Slip()
  for pick in picks {
    check = next_check(slip.answers) else break
    true_signs = signs_of(check).filter(sign => {
      if check == :place { sign == place } else { can_show(cause, sign, place == :fridge) }
    })

    choices = true_signs.map(sign => Answer.saw(sign)) + [Answer.cant_tell(check)]
    slip.tick(choices[Int(pick) % choices.size])
  }

  expect next_check(slip.answers) is none
  expect standing(slip.answers).has(cause)
}
