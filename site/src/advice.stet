// Which remedies the record shows to have failed, and what to try next.
import ./causes { Cause }
import ./finding { Finding }
import ./record { Strip }

// The remedy followed this strip. No strip has passed since, and she hasn't tempered the bowl
// again.
spec fn still_counts(record: [Strip], at: Int, cause: Cause) -> Bool {
  record[at].done_next == :remedy(cause) and every later in at + 1..record.size {
    record[later].done_next != :tempered_again and record[later].verdict?.has_passed != true
  }
}

// The number of the latest strip after which she tried this cause's remedy, if that still counts.
pub fn tried_after(record: [Strip], cause: Cause) -> Int? {
  claim (result is none) == every at in 0..record.size { not still_counts(record, at, cause) }
  claim if result is some(number) {
    any at in 0..record.size {
      record[at].number == number
        and still_counts(record, at, cause)
        and every later in at + 1..record.size { record[later].done_next != :remedy(cause) }
    }
  }

  latest = try record.last_where(
    strip => strip.done_next == :remedy(cause)
      or strip.done_next == :tempered_again
      or strip.verdict?.has_passed == true
  )
  if latest.done_next == :remedy(cause) { latest.number } else { none }
}

pub type Advice = remedy(Cause) | temper_again

// What to try, if the finding would otherwise send her back to a remedy that has failed.
pub fn try_next(found: Finding, record: [Strip]) -> Advice? {
  spec names_a_tried_cause = any cause in found.causes { tried_after(record, cause) is not none }
  claim (result is not none)
    == (found.outlook == :yes and not found.causes.has(:in_temper) and names_a_tried_cause)
  claim if result == :temper_again {
    every cause in found.causes { tried_after(record, cause) is not none }
  }

  claim if result is some(:remedy(cause)) {
    tried_after(record, cause) is none and any at in 0..found.causes.size {
      found.causes[at] == cause
        and every earlier in 0..at { tried_after(record, found.causes[earlier]) is not none }
    }
  }

  if found.outlook != :yes or found.causes.has(:in_temper) { return none }
  if found.causes.all(cause => tried_after(record, cause) is none) { return none }

  untried =
    found.causes.first_where(cause => tried_after(record, cause) is none) else return :temper_again
  Advice.remedy(untried)
}
