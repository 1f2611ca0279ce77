// What the page keeps between visits, and every change that can be made to it.
import json { Json }
import ./chocolate { Chocolate }
import ./evidence { Answer }
import ./slip { Slip }

pub data Bench {
  chocolate: Chocolate = :dark,
  slip: Slip = Slip(),
  strip_number: Int = 1,
  // The first strip was dipped before she opened the page, so its time isn't known.
  dipped_at: Moment? = none,
}

pub Bench is Json

pub type Change = tick(Answer) | choose(Chocolate) | fresh_strip(dipped_at: Moment)

pub fn Bench.apply(edit self, change: Change) {
  // Only a fresh strip takes any wear away.
  claim if change is :fresh_strip(_) {
    @slip.answers.is_empty() and @slip.wear() == :intact
  } else {
    @slip.wear().rank >= old @slip.wear().rank
  }

  claim if change is :choose(_) { identical(@slip, old @slip) }

  match change {
    :tick(answer) => @slip.tick(answer)
    :choose(kind) => @chocolate = kind
    :fresh_strip(dipped_at) => {
      @slip = Slip()
      @strip_number += 1
      @dipped_at = dipped_at
    }
  }
}
