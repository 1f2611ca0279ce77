// The record of a bowl's earlier strips, and what follows from it.
import ./causes { Cause }
import ./chocolate { Chocolate }
import ./evidence { Answer, standing }
import ./finding { Finding, Outlook, conclude }
import ./remedies { caption, is_ready_to_use, steps }
import ./slip { Slip }

// What she did to the bowl between one strip and the next.
pub type Treatment = nothing | remedy(Cause) | tempered_again | new_bowl

pub fn Treatment.label(self) -> Str {
  match self {
    :nothing => "Nothing"
    :remedy(cause) => cause.title
    :tempered_again => "Tempered it again"
    :new_bowl => "This is a new bowl"
  }
}

// What a finished slip said. It's kept as she read it, even if the key is changed later.
pub data Verdict { causes: List<Cause>, outlook: Outlook, has_passed: Bool }

// A line of the record. It has no verdict if its slip wasn't finished.
pub data Strip { number: Int, verdict: Verdict?, melt: Answer?, done_next: Treatment }

pub fn verdict_of(slip: Slip) -> Verdict? {
  spec found = conclude(slip.answers, slip.doubt())
  claim (result is none) == (slip.asking() is not none)
  claim if result is some(said) {
    said.causes == found.causes and said.outlook == found.outlook
  }

  claim if result is some(said) {
    said.has_passed == (caption(:in_temper, slip.answers, slip.doubt()) == "Passed")
  }

  if slip.asking() is not none { return none }
  concluded = conclude(slip.answers, slip.doubt())
  Verdict {
    causes: concluded.causes,
    outlook: concluded.outlook,
    has_passed: is_ready_to_use(slip.answers, slip.doubt()),
  }
}

// What a line of the record says under "Finding".
pub fn finding_in_record(verdict: Verdict?) -> Text {
  said = verdict else return "Not finished"
  if said.causes == [Cause.in_temper] {
    return if said.has_passed { "Nothing wrong (passed)" } else { "Nothing wrong (not passed)" }
  }

  said.causes.map(cause => cause.title).join(", ")
}

// Whoever reads the record may mould from the bowl without ever seeing the slip.
pub proof fn record_says_whether_the_slip_passed(slip: Slip) {
  spec words = finding_in_record(verdict_of(slip))
  spec is_finished = slip.asking() is none
  spec has_passed = is_finished and caption(:in_temper, slip.answers, slip.doubt()) == "Passed"
  spec named = conclude(slip.answers, slip.doubt()).causes
  claim (words == "Nothing wrong (passed)") == has_passed
  claim if is_finished and not has_passed and named == [Cause.in_temper] {
    words == "Nothing wrong (not passed)"
  }
}

// What she can say that she did after this slip.
pub fn treatments(slip: Slip) -> List<Treatment> {
  claim result.has(:nothing) and result.has(:tempered_again) and result.has(:new_bowl)
  claim every cause: Cause {
    result.has(:remedy(cause))
      == (cause != :in_temper
        and cause.can_retemper
        and verdict_of(slip) is some(said)
        and said.causes.has(cause))
  }

  named = verdict_of(slip)?.causes else []
  faults = named.filter(cause => cause != :in_temper and cause.can_retemper)
  [Treatment.nothing]
    + faults.map(cause => Treatment.remedy(cause))
    + [Treatment.tempered_again, :new_bowl]
}

// The remedy followed this strip. No strip has passed since, and she hasn't tempered the bowl
// again.
spec fn still_counts(record: [Strip], at: Int, cause: Cause) -> Bool {
  record[at].done_next == :remedy(cause) and every later in at + 1..record.size {
    record[later].done_next != :tempered_again and record[later].verdict?.has_passed != true
  }
}

// The number of the latest strip after which she tried this cause's remedy, if that still counts.
pub fn tried_after(record: [Strip], cause: Cause) -> Int? {
  claim (result is none) == every at in 0..record.size { not still_counts(record, at, cause) }
  claim if result is some(number) {
    any at in 0..record.size {
      record[at].number == number
        and still_counts(record, at, cause)
        and every later in at + 1..record.size { record[later].done_next != :remedy(cause) }
    }
  }

  latest = try record.last_where(
    strip => strip.done_next == :remedy(cause)
      or strip.done_next == :tempered_again
      or strip.verdict?.has_passed == true
  )
  if latest.done_next == :remedy(cause) { latest.number } else { none }
}

pub type Advice = remedy(Cause) | temper_again

// What to try, if the finding would otherwise send her back to a remedy that has failed.
pub fn try_next(found: Finding, record: [Strip]) -> Advice? {
  spec names_a_tried_cause = any cause in found.causes { tried_after(record, cause) is not none }
  claim (result is not none)
    == (found.outlook == :yes and not found.causes.has(:in_temper) and names_a_tried_cause)
  claim if result == :temper_again {
    every cause in found.causes { tried_after(record, cause) is not none }
  }

  claim if result is some(:remedy(cause)) {
    tried_after(record, cause) is none and any at in 0..found.causes.size {
      found.causes[at] == cause
        and every earlier in 0..at { tried_after(record, found.causes[earlier]) is not none }
    }
  }

  if found.outlook != :yes or found.causes.has(:in_temper) { return none }
  if found.causes.all(cause => tried_after(record, cause) is none) { return none }

  untried =
    found.causes.first_where(cause => tried_after(record, cause) is none) else return :temper_again
  Advice.remedy(untried)
}

// How to work through several causes, when there's no "Try next".
pub fn approach(found: Finding, record: [Strip]) -> Str {
  claim result.contains("Begin there")
    == every cause in found.causes { tried_after(record, cause) is none }
  claim result.contains("Skip any remedy") != result.contains("Begin there")

  if found.causes.all(cause => tried_after(record, cause) is none) {
    "The easiest to put right comes first. Begin there, and go on only if a fresh strip is no better."
  } else {
    "The easiest to put right comes first. Skip any remedy that you've already tried."
  }
}

// An earlier strip tasted wrong, and she hasn't been able to judge a melt since.
pub data Doubt { strip_number: Int, taste: Answer } where taste.is_bad_taste()

spec fn is_latest_judged(record: [Strip], at: Int) -> Bool {
  record[at].melt is some(:saw(:creamy | :instant | :oily | :gritty | :burnt))
    and every later in at + 1..record.size {
      record[later].melt is not some(:saw(:creamy | :instant | :oily | :gritty | :burnt))
    }
}

pub fn doubt_in(record: [Strip]) -> Doubt? {
  claim if result is not none {
    any at in 0..record.size { is_latest_judged(record, at) }
  }

  claim every at in 0..record.size {
    if is_latest_judged(record, at) {
      if record[at].melt is some(:saw(:oily | :gritty | :burnt)) {
        result is some(doubt)
          and doubt.strip_number == record[at].number
          and record[at].melt == doubt.taste
      } else {
        result is none
      }
    }
  }

  judged = try record.last_where(was_judged)
  taste = try judged.melt
  if taste.is_bad_taste() { Doubt { strip_number: judged.number, taste } } else { none }
}

fn was_judged(strip: Strip) -> Bool { strip.melt is some(:saw(sign)) and sign.check == :melt }

// A line is known by all that it says. Its position changes when another tab removes one above it,
// and its number comes round again if the slip is lost.
pub fn without(record: [Strip], strip: Strip) -> List<Strip> {
  claim if record.has(strip) {
    any at in 0..record.size {
      record[at] == strip and result == record[..at] + record[at + 1..]
    }
  } else {
    result == record
  }

  at = record.find(strip) else return record
  record[..at] + record[at + 1..]
}

// Without this line, a bowl that tasted wrong could pass before any strip had melted cleanly.
pub fn must_stay(record: [Strip], strip: Strip) -> Bool {
  claim if result {
    record.has(strip) and strip.melt is some(:saw(:oily | :gritty | :burnt))
  }

  doubt_in(record) is not none and doubt_in(without(record, strip)) is none
}

// Moulding a batch from a bowl that tasted wrong is the harm that the record is there to prevent.
pub proof fn never_passed_until_a_clean_melt(
  slip: Slip,
  at: Int,
  cause: Cause,
  chocolate: Chocolate,
) {
  require 0 <= at < slip.record.size
    and slip.record[at].melt is some(:saw(:oily | :gritty | :burnt))
  require every later in at + 1..slip.record.size {
    slip.record[later].melt is not some(:saw(:creamy | :instant))
  }

  require every answer in slip.answers { answer is not :saw(:creamy | :instant) }
  claim caption(cause, slip.answers, slip.doubt()) != "Passed"
  claim not steps(cause, chocolate, slip.answers, slip.doubt()).has("Use it now.")
  claim conclude(slip.answers, slip.doubt()).outlook is :no | :uncertain

  // The latest melt that she could judge is that one or a later one, so it's bad too.
  prove slip.doubt() is not none
}

// The same ticks name the same causes, whatever the bowls have been through.
pub proof fn earlier_strips_never_change_the_causes(slip: Slip, other: Slip) {
  require slip.answers == other.answers

  spec named = conclude(slip.answers, slip.doubt()).causes
  claim named == conclude(other.answers, other.doubt()).causes
  claim standing(slip.answers).is_empty() or named == standing(slip.answers)
}
