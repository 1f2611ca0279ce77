// The page's state: the slip that's being filled in. It's saved, so that a reload can't forget
// that the strip has been broken.
import storage
import ./bench_record { Bench, Change, restore }
import ./bowl { Strip, Treatment }
import ./chocolate { Chocolate }
import ./evidence { Answer, standing }
import ./unsaved_work

const key = "test-strip-key"

// Older pages saved in :local, where a killed browser can lose a minute of changes. Their slip
// stands in until this page has saved one.
fn saved_text() -> Text? { Storage.get(:unsent, key) else Storage.get(:local, key) }

// What was saved when this tab last looked. Once a save has been refused, the slot ignores other
// tabs, so their saves are found by comparing with this.
var known_text = saved_text()
live last_saved = @known_text.map(text => restore(text)) else Bench {}

live saved = storage.slot(key, @last_saved, area: :unsent, from_text: read_saved)
live other_tabs = storage.watch(key, on.outside_change: save(none))

// This is never none, since the slot would then give a blank slip for a whole strip.
fn read_saved(text: Str) -> Bench? { restore(text) }

pub live chocolate = @saved.value.chocolate
pub live slip = @saved.value.slip
pub live strip_number = @saved.value.strip_number
pub live dipped_at = @saved.value.dipped_at
pub live was_slip_lost = @saved.value.was_slip_lost
pub live was_record_lost = @saved.value.was_record_lost
pub live asking = @slip.asking()
pub live doubt = @slip.doubt()
pub live causes = standing(@slip.answers)

pub fn tick(answer: Answer) { save(:tick(answer)) }

pub fn choose(kind: Chocolate) { save(:choose(kind)) }

pub fn start_fresh_strip(done: Treatment) { save(:fresh_strip(Clock.now(), done)) }

pub fn remove_line(strip: Strip) { save(:remove_line(strip)) }

task recall_unsaved_work {
  if unsaved_work.is_marked(@strip_number) { save(:lose_track(is_erased: false)) }
}

// Makes any change to the newest saved slip. If that isn't the one that this tab knew, its own
// unsaved work is dropped. Every write goes through here, as the claims in app.stet require.
fn save(change: Change?) {
  is_overtaken = saved_text() != @known_text
  if change is none and not is_overtaken { return }

  @known_text = saved_text()
  @saved.read_again()
  var bench = copy (if is_overtaken { @last_saved } else { @saved.value })
  wear_before = bench.slip.wear()

  // Erasing the slip doesn't mend the strip.
  if is_overtaken and @known_text is none { bench.apply(:lose_track(is_erased: true)) }
  if change is some(made) { bench.apply(made) }

  // This comes after her change, since a fresh strip would end the warning before she had seen it.
  if is_overtaken and unsaved_work.drop_for(bench.strip_number) {
    bench.apply(:lose_track(is_erased: false))
  }

  // If this tab only follows another, a write could undo that one's next change.
  if bench != @saved.value or @saved.has_failed {
    @saved.set(bench)
    if not @saved.has_failed { _ = Storage.set(:local, key, none) }
  }

  @known_text = saved_text()
  if @saved.has_failed {
    unsaved_work.note_refusal(
      bench,
      @last_saved.strip_number,
      adds_wear: bench.slip.wear().rank > wear_before.rank,
      adds_bad_taste: change is some(:tick(answer)) and answer.is_bad_taste(),
    )
  } else {
    unsaved_work.note_save(bench)
  }
}
