// What this tab has to warn of if it drops work that the browser wouldn't save: a spoiled strip, or
// a bad taste. Its address is marked too, which a reload keeps even where there's no storage at
// all.
//
// A spoiled strip is put down to the strip that's saved. So one that another tab starts is fresh,
// whatever number this tab had got to. A bad taste follows the bowl, and concerns every strip.
import router
import ./bench_record { Bench }

// Any saved strip up to this one may be more worn than its slip says.
var last_spoiled: Int? = none

// A bad taste hasn't been saved, and she hasn't yet been told that it's missing.
var has_bad_taste = false

// Whether the work that a reload has dropped calls for a warning on this strip.
pub fn is_marked(strip_number: Int) -> Bool {
  is_taste_marked() or (marked_strip() is some(marked) and strip_number <= marked)
}

// Drops the work for another tab's slip, and returns whether that calls for a warning.
pub fn drop_for(strip_number: Int) -> Bool {
  had_bad_taste = @has_bad_taste or is_taste_marked()
  @has_bad_taste = false
  had_bad_taste or (@last_spoiled is some(last) and strip_number <= last)
}

pub fn note_refusal(bench: Bench, saved_strip: Int, adds_wear: Bool, adds_bad_taste: Bool) {
  if adds_wear { @last_spoiled = saved_strip }
  if adds_bad_taste { @has_bad_taste = true }

  // Once a bad taste has been dropped, its mark lasts as long as the warning does.
  if @has_bad_taste or (is_taste_marked() and bench.was_slip_lost) {
    router.replace("#bad-taste-{saved_strip}")
  } else if bench.slip.wear() != :intact {
    router.replace("#spoiled-{saved_strip}")
  } else {
    clear_mark()
  }
}

pub fn note_save(bench: Bench) {
  // A saved warning can still be undone, by the slip that comes back after a killed browser.
  warned_strip = max(bench.strip_number, marked_strip() else bench.strip_number)
  @last_spoiled = if bench.was_slip_lost { warned_strip } else { none }
  @has_bad_taste = false
  clear_mark()
}

fn clear_mark() {
  if marked_strip() is none { return }

  (address, _) = router.url.cut('#')
  router.replace(Href.on_this_site(address) else "#")
}

fn is_taste_marked() -> Bool { number_after("bad-taste-") is not none }

fn marked_strip() -> Int? { number_after("bad-taste-") else number_after("spoiled-") }

fn number_after(prefix: Str) -> Int? { router.fragment().strip_prefix(prefix)?.to_int() }
