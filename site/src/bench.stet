// The page's state: the slip that's being filled in. It's saved, so that a reload can't forget
// that the strip has been broken.
import json { Json }
import storage
import ./chocolate { Chocolate }
import ./evidence { Answer, next_check, standing }
import ./slip { Slip }

data Bench {
  chocolate: Chocolate = :dark,
  slip: Slip = Slip(),
  strip_number: Int = 1,
  // The first strip was dipped before she opened the page, so its time isn't known.
  dipped_at: Moment? = none,
}

Bench is Json

live saved = storage.slot("test-strip-key", Bench {})

pub live chocolate = @saved.value.chocolate
pub live slip = @saved.value.slip
pub live strip_number = @saved.value.strip_number
pub live dipped_at = @saved.value.dipped_at
pub live asking = next_check(@slip.answers)
pub live causes = standing(@slip.answers)

pub fn tick(answer: Answer) { @saved.change(bench => bench.slip.tick(answer)) }

pub fn choose(kind: Chocolate) { @saved.change(bench => bench.chocolate = kind) }

pub fn start_fresh_strip() {
  now = Clock.now()
  @saved.change(bench => {
    bench.slip = Slip()
    bench.strip_number += 1
    bench.dipped_at = now
  })
}
