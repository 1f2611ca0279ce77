// The page's state: the slip that's being filled in. It's saved, so that a reload can't forget
// that the strip has been broken.
import storage
import ./checks { Wear }
import ./chocolate { Chocolate }
import ./evidence { Answer, standing }
import ./record { Strip, Treatment }
import ./saved_state { Bench, Change, restore }
import ./unsaved_work

const key = "test-strip-key"

// Older pages saved in :local, where a killed browser can lose a minute of changes. Their slip
// stands in until this page has saved one.
fn saved_text() -> Text? { Storage.get(:unsent, key) else Storage.get(:local, key) }

// If it stayed, it would come back whenever this page's slip was erased.
fn clear_older_pages_slip() { _ = Storage.set(:local, key, none) }

// What was saved when this tab last looked. Once a save has been refused, the slot ignores other
// tabs, so their saves are found by comparing with this.
var known_text = saved_text()
live last_saved = @known_text.map(text => restore(text)) else Bench {}

live saved = storage.slot(key, @last_saved, area: :unsent, from_text: read_saved)
live other_tabs = storage.watch(key, on.outside_change: follow_other_tab())

// This is never none, since the slot would then give a blank slip for a whole strip.
fn read_saved(text: Str) -> Bench? { restore(text) }

pub live chocolate = @saved.value.chocolate
pub live slip = @saved.value.slip
pub live strip_number = @saved.value.strip_number
pub live dipped_at = @saved.value.dipped_at
pub live was_slip_lost = @saved.value.was_slip_lost
pub live was_record_lost = @saved.value.was_record_lost
pub live asking = @slip.asking()
pub live doubt = @slip.doubt()
pub live causes = standing(@slip.answers)

pub fn tick(answer: Answer) { make_change(:tick(answer)) }

pub fn choose(kind: Chocolate) { make_change(:choose(kind)) }

pub fn start_fresh_strip(done: Treatment) { make_change(:fresh_strip(Clock.now(), done)) }

pub fn remove_line(strip: Strip) { make_change(:remove_line(strip)) }

task warn_of_work_lost_in_a_reload {
  if unsaved_work.warning_in_address().concerns(@strip_number) {
    make_change(:lose_track(is_erased: false))
  }
}

// A change is always made to the newest slip, even if this tab hasn't yet heard of it.
fn make_change(change: Change) {
  if has_other_tab_saved() { change_other_tabs_slip(change) } else { change_own_slip(change) }
}

// An ordinary change, to the slip that's on show.

fn change_own_slip(change: Change) {
  var bench = copy @saved.value
  bench.apply(change)
  save(bench, @slip.wear(), change.is_bad_taste())
}

// Another tab's save, which outranks this one's unsaved work.

fn has_other_tab_saved() -> Bool { saved_text() != @known_text }

fn follow_other_tab() {
  if not has_other_tab_saved() { return }

  var bench = take_other_tabs_slip()
  drop_unsaved_work(edit bench)
  save(bench, @last_saved.slip.wear(), adds_bad_taste: false)
}

fn change_other_tabs_slip(change: Change) {
  var bench = take_other_tabs_slip()
  bench.apply(change)

  // This comes after her change, since a fresh strip would end the warning before she had seen it.
  drop_unsaved_work(edit bench)
  save(bench, @last_saved.slip.wear(), change.is_bad_taste())
}

fn take_other_tabs_slip() -> Bench {
  // This makes `last_saved` the other tab's slip.
  @known_text = saved_text()

  // The slot may not have heard of that save either, and `save` asks it what's there already.
  @saved.read_again()

  var bench = copy @last_saved

  // Erasing the slip doesn't mend the strip.
  if @known_text is none { bench.apply(:lose_track(is_erased: true)) }
  bench
}

fn drop_unsaved_work(edit bench: Bench) {
  if unsaved_work.drop().concerns(bench.strip_number) { bench.apply(:lose_track(is_erased: false)) }
}

// The save itself, which the browser may refuse.

// Every write goes through here, as the claims in app.stet require. The last two arguments tell
// what a refusal puts at risk.
fn save(bench: Bench, wear_before: Wear, adds_bad_taste: Bool) {
  // If this tab only follows another, a write could undo that one's next change.
  if bench != @saved.value or @saved.has_failed {
    @saved.set(bench)
    if not @saved.has_failed { clear_older_pages_slip() }

    // This tab's own write mustn't be taken for another's.
    @known_text = saved_text()
  }

  if @saved.has_failed {
    adds_wear = bench.slip.wear().rank > wear_before.rank
    unsaved_work.note_refusal(bench, @last_saved.strip_number, adds_wear, adds_bad_taste)
  } else {
    unsaved_work.note_save(bench)
  }
}
