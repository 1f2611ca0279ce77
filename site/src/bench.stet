// The page's state: the slip that's being filled in. It's saved, so that a reload can't forget
// that the strip has been broken.
import storage
import ./bench_record { Bench, Change, restore }
import ./bowl { Strip, Treatment }
import ./chocolate { Chocolate }
import ./evidence { Answer, standing }
import ./unsaved_wear

const key = "test-strip-key"

// Older pages saved in :local, where a killed browser can lose a minute of changes. Their slip
// stands in until this page has saved one.
var older_slip = Storage.get(:local, key).map(text => restore(text)) else Bench {}

live saved = storage.slot(
  key,
  @older_slip,
  area: :unsent,
  from_text: read_saved,
  on.outside_change: check_for_loss(),
)

// This is never none, since the slot would then give a blank slip for a whole strip.
fn read_saved(text: Str) -> Bench? { restore(text) }

pub live chocolate = @saved.value.chocolate
pub live slip = @saved.value.slip
pub live strip_number = @saved.value.strip_number
pub live dipped_at = @saved.value.dipped_at
pub live was_slip_lost = @saved.value.was_slip_lost
pub live was_record_lost = @saved.value.was_record_lost
pub live asking = @slip.asking()
pub live doubt = @slip.doubt()
pub live causes = standing(@slip.answers)

pub fn tick(answer: Answer) { save(:tick(answer)) }

pub fn choose(kind: Chocolate) { save(:choose(kind)) }

pub fn start_fresh_strip(done: Treatment) { save(:fresh_strip(Clock.now(), done)) }

pub fn remove_line(strip: Strip) {
  save(:remove_line(strip))

  // Removing a clean melt can bring back a doubt that was never saved, which needs its mark again.
  if @saved.has_failed and @doubt is some(doubt) and not unsaved_wear.covers(doubt.strip_number) {
    unsaved_wear.mark(doubt.strip_number)
  }
}

task recall_unsaved_wear {
  if unsaved_wear.covers(@strip_number) { save(:lose_track(is_erased: false)) }
}

// Erasing the slip doesn't mend the strip, and nor does a save by a tab that never heard of its
// wear.
fn check_for_loss() {
  is_erased = @saved.found is none
  if is_erased or unsaved_wear.covers(@strip_number) { save(:lose_track(is_erased)) }
}

// Every change goes through here, as the claims in app.stet require.
fn save(change: Change) {
  @saved.change(bench => bench.apply(change))
  if not @saved.has_failed {
    _ = Storage.set(:local, key, none)
    @older_slip = Bench {}
  }

  if @saved.has_failed and @slip.wear() != :intact {
    unsaved_wear.mark(@strip_number)
  } else if not has_unsaved_doubt() {
    unsaved_wear.clear()
  }
}

// A reload would lose the strip that tasted wrong. So its mark stays, to bring up the notice.
fn has_unsaved_doubt() -> Bool {
  @saved.has_failed and @doubt is some(doubt) and unsaved_wear.covers(doubt.strip_number)
}
