// One inspection of one strip.
import json { Json }
import ./checks { Check, Wear }
import ./evidence { Answer, next_check }

// Changing an answer can take the slip back to an early check, but it can't mend the strip. So
// `wear` is kept apart from the answers. It's the worst that the slip has ever asked for, whether
// or not that check was then answered.
pub type Slip {
  pub readonly answers: List<Answer>,
  pub readonly wear: Wear,
  // For each check, the last answer that it had, even if that has since been cleared.
  remembered: List<Answer>,
}
  // The answers are in the order of the checks, with at most one for each.
  // allow(slow-guard): A slip has at most nine answers.
  claim every later in 0..@answers.size {
    every earlier in 0..later {
      @answers[earlier].check().number() < @answers[later].check().number()
    }
  }
  // The wear covers every check that's on show, including the one that's being asked.
  claim every answer in @answers { answer.check().leaves.rank <= @wear.rank }
  claim if next_check(@answers) is some(check) { check.leaves.rank <= @wear.rank }

pub Slip is Json

pub fn Slip.new() -> Slip {
  claim result.answers.is_empty() and result.wear == :intact

  Slip { answers: [], wear: :intact, remembered: [] }
}

// Whether a check is on show, because it has been answered or is being asked.
pub fn Slip.is_open(self, check: Check) -> Bool {
  next_check(@answers) == check or @answers.any(answer => answer.check() == check)
}

// Ticks a box. If that changes an answer, the answers after it are cleared.
pub fn Slip.tick(edit self, answer: Answer) {
  spec is_change = old @is_open(answer.check()) and not (old @answers).has(answer)
  claim if not is_change { identical(self, old self) }
  claim if is_change {
    @answers
      == (old @answers).filter(kept => kept.check().number() < answer.check().number()) + [answer]
  }

  claim every earlier in old @answers {
    if earlier.check().number() < answer.check().number() { @answers.has(earlier) }
  }

  claim @wear.rank >= old @wear.rank

  check = answer.check()
  if not @is_open(check) or @answers.has(answer) { return }

  answers = @answers_before(check) + [answer]
  asked_for = next_check(answers)?.leaves else Wear.intact
  self = Slip {
    answers,
    wear: if asked_for.rank > @wear.rank { asked_for } else { @wear },
    remembered: @remembered.filter(other => other.check() != check) + [answer],
  }
}

pub fn Slip.answers_before(self, check: Check) -> List<Answer> {
  @answers.filter(answer => answer.check().number() < check.number())
}

// What was last ticked for a check. It's only a reminder, and rules nothing out.
pub fn Slip.last_ticked(self, check: Check) -> Answer? {
  @remembered.first_where(answer => answer.check() == check)
}

// Whether the strip is still fit for a check. If it isn't, the check is asked from memory.
pub fn Slip.can_inspect(self, check: Check) -> Bool { @wear.rank <= check.leaves.rank }

// Once she has been told to rub, break or taste the strip, no run of ticks and changes leads to her
// being asked to inspect its surface.
pub proof fn spoiled_surface_is_never_inspected(slip: Slip, told: Check, ticks: [Answer]) {
  require slip.is_open(told) and told is :rub | :snap | :melt
  claim every check: Check {
    if check.number() < told.number() { not after_ticks(slip, ticks).can_inspect(check) }
  }
}

fn after_ticks(take slip: Slip, ticks: [Answer]) -> Slip {
  claim result.wear.rank >= slip.wear.rank

  var later = copy slip
  for answer in ticks {
    invariant later.wear.rank >= slip.wear.rank

    later.tick(answer)
  }

  later
}
