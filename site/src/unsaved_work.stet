// The warning that a tab owes her when it drops work that the browser wouldn't save.
//
// Work is dropped in two ways, and the warning is kept for each. Another tab's save leaves this one
// running, so a var will do. A reload leaves only the address, so that gets a mark, which works
// even where there's no storage at all.
import router
import ./saved_state { Bench }

pub data Warning {
  // Any saved strip up to this one may be more worn than its slip says. It's a saved strip's
  // number, so one that another tab starts is fresh, whatever number this tab had got to.
  last_suspect_strip: Int? = none,
  // A bad taste follows the bowl, so it concerns every strip.
  is_of_bad_taste: Bool = false,
}

pub fn Warning.concerns(self, strip_number: Int) -> Bool {
  @is_of_bad_taste or (@last_suspect_strip is some(last) and strip_number <= last)
}

// The warning to give if another tab's slip takes this one's place.
var owed = Warning {}

// Drops the work for another tab's slip, and returns the warning that's due.
pub fn drop() -> Warning {
  // If a bad taste was dropped earlier and its warning couldn't be saved, only the address has it.
  due = Warning { ..@owed, is_of_bad_taste: @owed.is_of_bad_taste or has_taste_mark() }
  @owed.is_of_bad_taste = false
  due
}

// The browser has refused to save this bench, and still has the slip for `saved_strip`.
pub fn note_refusal(bench: Bench, saved_strip: Int, adds_wear: Bool, adds_bad_taste: Bool) {
  if adds_wear { @owed.last_suspect_strip = saved_strip }
  if adds_bad_taste { @owed.is_of_bad_taste = true }

  // Once a bad taste has been dropped, its mark lasts as long as the warning does. A spoiled mark
  // goes by the strip that's on show, so unlike `owed`, it ends with a fresh one.
  if @owed.is_of_bad_taste or (has_taste_mark() and bench.was_slip_lost) {
    router.replace("#bad-taste-{saved_strip}")
  } else if bench.slip.wear() != :intact {
    router.replace("#spoiled-{saved_strip}")
  } else {
    clear_mark()
  }
}

// This bench is saved, so no work is at risk.
pub fn note_save(bench: Bench) {
  @owed = if bench.was_slip_lost { warning_to_repeat(bench.strip_number) } else { Warning {} }
  clear_mark()
}

// After a killed browser, the slip that was last saved comes back a moment late, and replaces any
// that has just been given a warning. So that warning is still owed, as far as its mark reached.
fn warning_to_repeat(strip_number: Int) -> Warning {
  Warning { last_suspect_strip: max(strip_number, marked_strip() else strip_number) }
}

// The warning to give after a reload.
pub fn warning_in_address() -> Warning {
  Warning { last_suspect_strip: marked_strip(), is_of_bad_taste: has_taste_mark() }
}

fn clear_mark() {
  if marked_strip() is none { return }

  (address, _) = router.url.cut('#')
  router.replace(Href.on_this_site(address) else "#")
}

fn has_taste_mark() -> Bool { number_after("bad-taste-") is not none }

fn marked_strip() -> Int? { number_after("bad-taste-") else number_after("spoiled-") }

fn number_after(prefix: Str) -> Int? { router.fragment().strip_prefix(prefix)?.to_int() }
