// The words for each check, for working through several causes, and for a line of the record.
import ./advice { tried_after }
import ./causes { Cause }
import ./checks { Check }
import ./finding { Finding, conclude }
import ./outcome { verdict_of }
import ./record { Strip, Verdict }
import ./remedies { caption }
import ./slip { Slip }

const from_memory = "From memory only: the strip is past this check."

pub data Wording { question: Str, method: Str }

pub fn wording(slip: Slip, check: Check) -> Wording {
  claim (result.method == from_memory) == not slip.can_inspect(check)

  if slip.can_inspect(check) {
    Wording { question: question(check), method: method(check) }
  } else {
    Wording { question: question_from_memory(check), method: from_memory }
  }
}

table question(check: Check) -> Str {
  :place => "Where did the strip set?"
  :time  => "How soon did it lose its wet look?"
  :coat  => "How does the coat lie?"
  :shine => "How does it take the light?"
  :marks => "Are there any marks on it?"
  :touch => "How does it feel to one touch?"
  :rub   => "How does it feel when rubbed?"
  :snap  => "How does it break?"
  :melt  => "How does it melt?"
}

table method(check: Check) -> Str {
  :place => "Leave it on its paper, and keep your fingers off it."
  :time  => "Count from when you dipped it. A fair guess will do."
  :coat  => "Lift it by the paper, and look along it from the side."
  :shine => "Tilt it under a lamp. If it's still wet, tick Can't tell."
  :marks => "Look closely at the top, from end to end."
  :touch => "Rest a dry fingertip on one corner for two seconds."
  :rub   => "Rub the top, and go by feel. This spoils the surface."
  :snap  => "Peel it off the paper, and break it beside your ear."
  :melt  => "Let a piece melt on your tongue, without chewing."
}

table question_from_memory(check: Check) -> Str {
  :place or :time => question(check)
  :coat           => "How did the coat lie?"
  :shine          => "How did it take the light?"
  :marks          => "Were there any marks on it?"
  :touch          => "How did it feel to the first touch?"
  :rub            => "How did it feel when rubbed?"
  :snap           => "How did it break?"
  :melt           => "How did it melt?"
}

// How to work through several causes, when there's no "Try next".
pub fn approach(found: Finding, record: [Strip]) -> Str {
  claim result.contains("Begin there")
    == every cause in found.causes { tried_after(record, cause) is none }
  claim result.contains("Skip any remedy") != result.contains("Begin there")

  if found.causes.all(cause => tried_after(record, cause) is none) {
    "The easiest to put right comes first. Begin there, and go on only if a fresh strip is no better."
  } else {
    "The easiest to put right comes first. Skip any remedy that you've already tried."
  }
}

// What a line of the record says under "Finding".
pub fn finding_in_record(verdict: Verdict?) -> Text {
  said = verdict else return "Not finished"
  if said.causes == [Cause.in_temper] {
    return if said.has_passed { "Nothing wrong (passed)" } else { "Nothing wrong (not passed)" }
  }

  said.causes.map(cause => cause.title).join(", ")
}

// Whoever reads the record may mould from the bowl without ever seeing the slip.
pub proof fn record_says_whether_the_slip_passed(slip: Slip) {
  spec words = finding_in_record(verdict_of(slip))
  spec found = conclude(slip.answers, slip.doubt())
  spec is_finished = slip.asking() is none
  spec has_passed = is_finished and caption(:in_temper, found) == "Passed"
  claim (words == "Nothing wrong (passed)") == has_passed
  claim if is_finished and not has_passed and found.causes == [Cause.in_temper] {
    words == "Nothing wrong (not passed)"
  }
}
