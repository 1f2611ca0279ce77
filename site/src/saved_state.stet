// What the page keeps between visits, and every change that can be made to it.
import json { Json }
import ./checks { Check }
import ./chocolate { Chocolate }
import ./evidence { Answer, standing }
import ./outcome { verdict_of }
import ./record { Strip, Treatment, must_stay, without }
import ./slip { Slip }

pub data Bench {
  chocolate: Chocolate = :dark,
  slip: Slip = Slip(),
  strip_number: Int = 1,
  // The first strip was dipped before she opened the page, so its time isn't known.
  dipped_at: Moment? = none,
  // Some or all of this strip's slip was lost, so nobody knows how worn the strip really is.
  was_slip_lost: Bool = false,
  // A whole slip was lost, and took this bowl's record with it.
  was_record_lost: Bool = false,
}

pub Bench is Json

// Text with no slip in it would pass as a Bench with a blank one.
data HasSlip { slip: Slip }

HasSlip is Json

// Reads what was saved. If that can't be read or believed, the strip is taken to be used up.
pub fn restore(text: Str) -> Bench {
  spec is_sound =
    json.try_decode<Bench>(text) is not none and json.try_decode<HasSlip>(text) is not none
  claim if is_sound { result == json.try_decode<Bench>(text) }
  claim if not is_sound {
    result.was_slip_lost
      and result.was_record_lost
      and every check: Check { result.slip.can_inspect(check) == (check == :melt) }
  }

  if json.try_decode<Bench>(text) is some(bench) and json.try_decode<HasSlip>(text) is not none {
    return bench
  }

  Bench { slip: Slip().used_up(), was_slip_lost: true, was_record_lost: true }
}

pub type Change =
  | tick(Answer)
  | choose(Chocolate)
  | fresh_strip(dipped_at: Moment, done: Treatment)
  | remove_line(Strip)
  | lose_track(is_erased: Bool)

pub fn Change.is_bad_taste(self) -> Bool { self is :tick(answer) and answer.is_bad_taste() }

pub fn Bench.apply(edit self, change: Change) {
  claim never panics

  // Only a fresh strip takes any wear away.
  claim if change is :fresh_strip(_, _) {
    @slip.answers.is_empty() and @slip.wear() == :intact
  } else {
    @slip.wear().rank >= old @slip.wear().rank
  }

  claim if change is :choose(_) { identical(@slip, old @slip) }
  claim if change is :lose_track(_) {
    @slip.wear() == :tasted and @slip.answers == old @slip.answers
  }

  claim @was_slip_lost
    == (change is :lose_track(_) or (old @was_slip_lost and change is not :fresh_strip(_, _)))
  claim @was_record_lost
    == (change is :lose_track(true)
      or (old @was_record_lost and change is not :fresh_strip(_, :new_bowl)))

  // Removing a line leaves this slip its number, its ticks and its margin.
  claim if change is :remove_line(_) {
    identical(self, Bench { ..old self, slip: @slip })
      and @slip.answers == old @slip.answers
      and standing(@slip.answers) == standing(old @slip.answers)
  }

  // A bad taste that goes into the record puts the bowl in doubt. Whatever she removes, it takes a
  // clean melt or a new bowl to end that.
  claim if change is :fresh_strip(_, done) and done != :new_bowl {
    if old @slip.melt() is some(:saw(:oily | :gritty | :burnt)) { @slip.doubt() is not none }
  }

  claim if old @slip.doubt() is not none and @slip.doubt() is none {
    change is :fresh_strip(_, done)
      and (done == :new_bowl or old @slip.melt() is some(:saw(:creamy | :instant)))
  }

  // A fresh strip adds a line to the record, unless it's from a new bowl, and a removal takes out
  // the line that she named. Nothing else alters it.
  claim match change {
    :fresh_strip(_, :new_bowl) => @slip.record.is_empty()
    :fresh_strip(_, done) => @slip.record
      == old @slip.record + [
        Strip {
          number: old @strip_number,
          verdict: verdict_of(old @slip),
          melt: old @slip.melt(),
          done_next: done,
        },
      ]
    :remove_line(strip) if not must_stay(old @slip.record, strip) =>
      @slip.record == without(old @slip.record, strip)
    else => @slip.record == old @slip.record
  }

  match change {
    :tick(answer) => @slip.tick(answer)
    :choose(kind) => @chocolate = kind
    :fresh_strip(dipped_at, done) => {
      strip = Strip {
        number: @strip_number,
        verdict: verdict_of(@slip),
        melt: @slip.melt(),
        done_next: done,
      }

      @slip = if done == :new_bowl { Slip() } else { Slip(record: @slip.record + [strip]) }

      // Like a numbering stamp, it rolls over.
      @strip_number = @strip_number.checked_add(1) else 1
      @dipped_at = dipped_at
      @was_slip_lost = false
      if done == :new_bowl { @was_record_lost = false }
    }
    :remove_line(strip) => @slip.remove_line(strip)
    :lose_track(is_erased) => {
      @slip = @slip.used_up()
      @was_slip_lost = true
      if is_erased { @was_record_lost = true }
    }
  }
}
