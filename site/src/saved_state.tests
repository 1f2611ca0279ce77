import ./advice { tried_after }
import ./causes { Cause }
import ./evidence { standing }
import ./key { can_show }
import ./outcome { treatments }
import ./signs { Sign, signs_of }

test "whatever the page saves is restored as it was" (changes: List<Change>) {
  var bench = Bench {}
  for change in changes {
    bench.apply(change)
    expect restore(json.encode(bench)) == bench

    // Most generated ticks are for a check that isn't open yet, so move the slip along.
    if bench.slip.asking() is some(check) { bench.apply(:tick(:cant_tell(check))) }
  }
}

const saved_today = `{"chocolate":"milk","slip":{"answers":[{"saw":"cool_bench"},{"saw":"very_late"},{"saw":"streaks"},{"cant_tell":"melt"}],"wear":"tasted","remembered":[{"saw":"cool_bench"},{"saw":"very_late"},{"saw":"soft"},{"saw":"greasy"},{"saw":"bends"},{"saw":"streaks"},{"cant_tell":"melt"}],"had_cleared_bad_taste":true,"record":[{"number":1,"done_next":"tempered_again"}]},"strip_number":2,"dipped_at":"1970-01-01T00:00:00.000Z","was_slip_lost":false,"was_record_lost":false}`

// Pages that are already open, and any that's rolled back to, read just this form.
test "the saved text has the names and the order that it has always had" {
  var bench = Bench {}
  bench.apply(:choose(:milk))
  bench.apply(:fresh_strip(Moment.checked_from_ms(0) else panic("0 is a time"), :tempered_again))
  for sign in [Sign.cool_bench, :very_late, :unmarked, :soft, :greasy, :bends, :burnt, :streaks] {
    bench.apply(:tick(:saw(sign)))
  }

  expect json.encode(bench).contains(`"had_cleared_bad_taste":false`)
  bench.apply(:tick(:cant_tell(:melt)))
  expect json.encode(bench) == saved_today and restore(saved_today) == bench
}

// She ticks what one cause would show, except for the melt, which may be anything. She may then
// change her first answer, and leave the slip unfinished.
data Visit { looks_like: Cause, melt: u8, goes_back: Bool, treatment: u8 }

type Visits = List<Visit> where it.size <= 12

// Fills in the slip, and returns the melt if that was asked for.
fn fill_in(edit bench: Bench, visit: Visit) -> Answer? {
  while bench.slip.asking() is some(check) {
    if check == :melt {
      melts = signs_of(:melt).map(sign => Answer.saw(sign)) + [Answer.cant_tell(:melt)]
      melt = melts[Int(visit.melt) % melts.size]
      bench.apply(:tick(melt))
      return melt
    }

    signs = signs_of(check).filter(sign => can_show(visit.looks_like, sign, is_chilled: false))
    bench.apply(:tick(:saw(signs[0])))
  }

  none
}

// The model keeps running notes, as she would, and never looks at the record.
test "over many strips, the bowl agrees with a plain model of it" (visits: Visits) {
  var bench = Bench {}, tried = Map<Cause, Int>()
  var bad_taste: (Int, Answer)? = none
  for at, visit in visits {
    melt = fill_in(edit bench, visit)
    said = verdict_of(bench.slip) else panic("the slip is finished")
    if bad_taste is some((_, taste)) {
      expect melt is not none
      if melt == taste { expect said.outlook == :no }
      if melt == :cant_tell(:melt) { expect said.outlook == :uncertain }
      if said.has_passed { expect melt == :saw(:creamy) }
    }

    if visit.goes_back { bench.apply(:tick(:cant_tell(:place))) }
    if said.has_passed and not visit.goes_back { tried.clear() }
    match melt {
      some(:saw(:creamy | :instant)) => if not visit.goes_back { bad_taste = none }
      some(:saw(taste)) => bad_taste = (at + 1, Answer.saw(taste))
      else => {}
    }

    offered = treatments(bench.slip)
    done = offered[Int(visit.treatment) % offered.size]
    bench.apply(:fresh_strip(Clock.now(), done))
    match done {
      :nothing => {}
      :remedy(cause) => tried[cause] = at + 1
      :tempered_again => tried.clear()
      :new_bowl => {
        tried.clear()
        bad_taste = none
      }
    }

    expect bench.slip.doubt().map(doubt => (doubt.strip_number, doubt.taste)) == bad_taste
    for cause in Cause.all {
      expect tried_after(bench.slip.record, cause) == tried.get(cause)
    }

    expect standing(bench.slip.answers).size == Cause.all.size
  }

  expect restore(json.encode(bench)) == bench
}

// The model reads the lines from the top, keeping notes of what's been tried and of any bad taste.
fn notes_on(lines: [Strip]) -> (Map<Cause, Int>, Int?) {
  var tried = Map<Cause, Int>()
  var tasted_wrong: Int? = none
  for line in lines {
    if line.verdict?.has_passed == true or line.done_next == :tempered_again { tried.clear() }
    if line.done_next is :remedy(cause) { tried[cause] = line.number }
    if line.melt is some(:saw(:creamy | :instant)) { tasted_wrong = none }
    if line.melt is some(:saw(:oily | :gritty | :burnt)) { tasted_wrong = line.number }
  }

  (tried, tasted_wrong)
}

test "whichever lines she removes, the bowl goes by those that are left" (
  visits: Visits,
  picks: [u8; 12],
) {
  var bench = Bench {}
  for visit in visits {
    _ = fill_in(edit bench, visit)
    offered = treatments(bench.slip).filter(done => done != :new_bowl)
    bench.apply(:fresh_strip(Clock.now(), offered[Int(visit.treatment) % offered.size]))
  }

  // Another tab may have removed the line already, so she can pick any that there has been.
  every_line = copy bench.slip.record
  var lines = copy every_line
  for pick in picks[..every_line.size] {
    named = every_line[Int(pick) % every_line.size]
    bench.apply(:remove_line(named))
    others = lines.filter(line => line.number != named.number)
    if notes_on(lines).1 is none or notes_on(others).1 is not none { lines = others }

    (tried, tasted_wrong) = notes_on(lines)
    expect bench.slip.record == lines and bench.slip.doubt()?.strip_number == tasted_wrong
    for cause in Cause.all {
      expect tried_after(bench.slip.record, cause) == tried.get(cause)
    }
  }
}
