// One inspection of one strip.
import json { Json }
import ./checks { Check, Wear }
import ./doubt { Doubt }
import ./evidence { Answer, is_needed, next_check }
import ./record { Strip, doubt_in, must_stay, without }

// Changing an answer can take the slip back to an early check, but it can't mend the strip. So
// the wear is kept apart from the answers.
pub type Slip {
  pub readonly answers: List<Answer>,
  // The strip is at least this worn. The check that's being asked may add to that, so see `wear`.
  noted_wear: Wear,
  // For each check, the last answer that it had, even if that has since been cleared.
  remembered: List<Answer>,
  // A bad taste had been cleared before the last tick. Answering the melt again overwrites it in
  // `remembered`, which leaves this as its only trace.
  was_taste_cleared_earlier: Bool = false,
  // The earlier strips from this bowl, oldest first.
  pub readonly record: List<Strip> = [],
}
  // The answers are in the order of the checks, with at most one for each.
  // allow(slow-guard): A slip has at most nine answers.
  claim every later in 0..@answers.size {
    every earlier in 0..later {
      @answers[earlier].check().number() < @answers[later].check().number()
    }
  }
  claim every answer in @answers { answer.check().leaves.rank <= @noted_wear.rank }

pub Slip is Json {
  noted_wear as "wear"
  was_taste_cleared_earlier as "had_cleared_bad_taste"
}

pub fn Slip.new(take record: List<Strip> = []) -> Slip {
  claim result.answers.is_empty() and result.wear() == :intact and result.record == record

  Slip { answers: [], noted_wear: :intact, remembered: [], record }
}

// The same slip, for a strip that anything may have been done to.
pub fn Slip.used_up(take self) -> Slip {
  claim result.answers == @answers and result.wear() == :tasted

  Slip { ..self, noted_wear: :tasted }
}

pub fn Slip.doubt(self) -> Doubt? { doubt_in(@record) }

// Takes a line out of the record, unless the bowl's doubt would go with it.
pub fn Slip.remove_line(edit self, strip: Strip) {
  spec left = without(old @record, strip)
  spec would_end_doubt = old @doubt() is not none and doubt_in(left) is none
  claim @record == if would_end_doubt { old @record } else { left }
  claim identical(self, Slip { ..old self, record: @record })

  if not must_stay(@record, strip) { @record = without(@record, strip) }
}

// Whether this bowl or this strip has tasted wrong, so that the slip has to end with the melt.
fn Slip.follows_bad_taste(self) -> Bool { @doubt() is not none or @has_cleared_bad_taste() }

// Whether a change of answer has ever cleared a bad taste on this slip.
fn Slip.has_cleared_bad_taste(self) -> Bool {
  // The field doesn't yet know of one that the last tick cleared, and older pages didn't save it.
  is_cleared_now = @melt() is some(taste) and not @answers.has(taste)
  @was_taste_cleared_earlier or is_cleared_now
}

// The check to make next, or none if the slip is finished.
pub fn Slip.asking(self) -> Check? {
  spec owes_melt = @follows_bad_taste() and every answer in @answers { answer.check() != :melt }
  claim if owes_melt and next_check(@answers) is none {
    result == :melt
  } else {
    result == next_check(@answers)
  }

  if next_check(@answers) is some(check) { return check }
  if @follows_bad_taste() and @answers.all(answer => answer.check() != :melt) {
    :melt
  } else {
    none
  }
}

// Whether a check is on show, because it has been answered or is being asked.
pub fn Slip.is_open(self, check: Check) -> Bool {
  claim result == (@asking() == check or any answer in @answers { answer.check() == check })

  @asking() == check or @answers.any(answer => answer.check() == check)
}

// The worst that the slip has ever asked for, whether or not that check was then answered. A slip
// that was saved under another version of the key may ask for more now than it did then.
pub fn Slip.wear(self) -> Wear {
  claim every check: Check {
    if @is_open(check) { check.leaves.rank <= result.rank }
  }

  wear_after_asking(@asking(), @noted_wear)
}

fn wear_after_asking(check: Check?, so_far: Wear) -> Wear {
  if check is some(asked) and asked.leaves.rank > so_far.rank { asked.leaves } else { so_far }
}

// Ticks a box. If that changes an answer, the answers after it are cleared.
pub fn Slip.tick(edit self, answer: Answer) {
  spec is_change = old @is_open(answer.check()) and not (old @answers).has(answer)
  claim if not is_change { identical(self, old self) }
  claim if is_change {
    @answers
      == (old @answers).filter(kept => kept.check().number() < answer.check().number()) + [answer]
  }

  claim every earlier in old @answers {
    if earlier.check().number() < answer.check().number() { @answers.has(earlier) }
  }

  claim @wear().rank >= old @wear().rank

  // Only the check that's asked next can add to the wear.
  claim @wear() == old @wear() or (@asking() is some(asked) and @wear() == asked.leaves)

  check = answer.check()
  if not @is_open(check) or @answers.has(answer) { return }

  // The check that was being asked may go from the slip, but she may already have made it.
  wear_so_far = @wear()
  self = Slip {
    ..self,
    answers: @answers_before(check) + [answer],
    noted_wear: wear_so_far,
    remembered: @remembered.filter(other => other.check() != check) + [answer],
    was_taste_cleared_earlier: @has_cleared_bad_taste(),
  }

  // The next check is now on show. Its wear is saved too, in case a later key doesn't ask for it.
  @noted_wear = @wear()
}

pub fn Slip.answers_before(self, check: Check) -> List<Answer> {
  @answers.filter(answer => answer.check().number() < check.number())
}

// What was last ticked for a check. It rules nothing out.
pub fn Slip.last_ticked(self, check: Check) -> Answer? {
  @remembered.first_where(answer => answer.check() == check)
}

// The melt that goes into the record: the one that's ticked, or else a bad taste that was cleared.
pub fn Slip.melt(self) -> Answer? {
  claim every answer in @answers {
    if answer.check() == :melt { result == answer }
  }

  claim if result is some(melt) {
    melt.check() == :melt and (@answers.has(melt) or melt is :saw(:oily | :gritty | :burnt))
  }

  if @answers.first_where(answer => answer.check() == :melt) is some(ticked) { return ticked }
  cleared = try @last_ticked(:melt)
  if cleared.is_bad_taste() { cleared } else { none }
}

// Whether the strip is still fit for a check. If it isn't, the check is asked from memory.
pub fn Slip.can_inspect(self, check: Check) -> Bool { @wear().rank <= check.leaves.rank }

// Once she has been told to rub, break or taste the strip, no run of ticks and changes leads to her
// being asked to inspect its surface.
pub proof fn spoiled_surface_is_never_inspected(slip: Slip, told: Check, ticks: [Answer]) {
  require slip.is_open(told) and told is :rub | :snap | :melt
  claim every check: Check {
    if check.number() < told.number() { not after_ticks(slip, ticks).can_inspect(check) }
  }
}

fn after_ticks(take slip: Slip, ticks: [Answer]) -> Slip {
  claim result.wear().rank >= slip.wear().rank

  var later = copy slip
  for answer in ticks {
    // No tick takes wear away, so no run of them does.
    invariant later.wear().rank >= slip.wear().rank

    later.tick(answer)
  }

  later
}

// A slip that asked everything from memory would keep that rule too. So a blank slip can be
// inspected, and a check that's made on the strip is followed by another that is.
pub proof fn first_time_through_is_on_the_strip(slip: Slip, answer: Answer, later: Slip) {
  require slip.can_inspect(answer.check()) and slip.asking() == answer.check()
  require after_tick(slip, answer) returns _ and later == after_tick(slip, answer)
  claim every check: Check { Slip(record: slip.record).can_inspect(check) }
  claim if later.asking() is some(asked) { later.can_inspect(asked) }
}

// However she changes the other answers, a bad taste is still the melt that goes into the record.
pub proof fn bad_taste_outlasts_other_changes(slip: Slip, answer: Answer, later: Slip) {
  require after_tick(slip, answer) returns _ and later == after_tick(slip, answer)

  // A tick is remembered, and only another at the same check replaces it.
  claim if slip.is_open(answer.check()) and not slip.answers.has(answer) {
    later.last_ticked(answer.check()) == answer
  }

  claim if answer.check() != :melt { later.last_ticked(:melt) == slip.last_ticked(:melt) }

  spec is_unanswered = every ticked in later.answers { ticked.check() != :melt }
  claim if is_unanswered and later.last_ticked(:melt) is some(:saw(:oily | :gritty | :burnt)) {
    later.melt() == later.last_ticked(:melt) and later.has_cleared_bad_taste()
  }

  claim if slip.has_cleared_bad_taste() { later.has_cleared_bad_taste() }
}

pub proof fn ends_with_the_melt_after_a_bad_taste(slip: Slip) {
  require (slip.doubt() is not none or slip.has_cleared_bad_taste()) and slip.asking() is none
  claim slip.answers.last()?.check() == :melt
}

// The slip has gone past this check, though the answers before it called for it.
spec fn is_missed(slip: Slip, check: Check) -> Bool {
  is_ahead = slip.asking() is some(asked) and asked.number() < check.number()
  is_needed(check, slip.answers_before(check)) and not slip.is_open(check) and not is_ahead
}

// A blank slip has missed nothing, and no tick or change makes it miss anything. So a slip only
// ends once every check that it needed has an answer.
pub proof fn no_needed_check_is_missed(slip: Slip, answer: Answer, later: Slip, check: Check) {
  require after_tick(slip, answer) returns _ and later == after_tick(slip, answer)
  claim not is_missed(Slip(record: slip.record), check)
  claim if not is_missed(slip, check) { not is_missed(later, check) }

  // Up to the tick, a check has the same answers before it as it had. After a change, each later
  // one has them all before it, so next_check's claims apply.
  if check.number() <= answer.check().number() {
    cut_twice(slip.answers, answer.check(), check)
    prove later.answers_before(check) == slip.answers_before(check)
  } else if slip.is_open(answer.check()) and not slip.answers.has(answer) {
    prove later.answers_before(check) == later.answers
  }
}

// Clearing the later answers doesn't alter those before an earlier check.
proof fn cut_twice(answers: [Answer], late: Check, early: Check) {
  require early.number() <= late.number()

  spec kept = answers.filter(answer => answer.check().number() < late.number())
  claim kept.filter(answer => answer.check().number() < early.number())
    == answers.filter(answer => answer.check().number() < early.number())

  if answers.size > 0 { cut_twice(answers[..answers.size - 1], late, early) }
}

fn after_tick(slip: Slip, answer: Answer) -> Slip {
  var later = copy slip
  later.tick(answer)
  later
}
