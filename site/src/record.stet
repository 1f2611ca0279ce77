// The record of a bowl's earlier strips: its lines, the doubt that they leave, and which may go.
import ./causes { Cause }
import ./doubt { Doubt }
import ./evidence { Answer }
import ./finding { Outlook }

// What she did to the bowl between one strip and the next.
pub type Treatment = nothing | remedy(Cause) | tempered_again | new_bowl

pub fn Treatment.label(self) -> Str {
  match self {
    :nothing => "Nothing"
    :remedy(cause) => cause.title
    :tempered_again => "Tempered it again"
    :new_bowl => "This is a new bowl"
  }
}

// What a finished slip said. It's kept as she read it, even if the key is changed later.
pub data Verdict { causes: List<Cause>, outlook: Outlook, has_passed: Bool }

// A line of the record. It has no verdict if its slip wasn't finished.
pub data Strip { number: Int, verdict: Verdict?, melt: Answer?, done_next: Treatment }

spec fn is_latest_judged(record: [Strip], at: Int) -> Bool {
  record[at].melt is some(:saw(:creamy | :instant | :oily | :gritty | :burnt))
    and every later in at + 1..record.size {
      record[later].melt is not some(:saw(:creamy | :instant | :oily | :gritty | :burnt))
    }
}

pub fn doubt_in(record: [Strip]) -> Doubt? {
  claim if result is not none {
    any at in 0..record.size { is_latest_judged(record, at) }
  }

  claim every at in 0..record.size {
    if is_latest_judged(record, at) {
      if record[at].melt is some(:saw(:oily | :gritty | :burnt)) {
        result is some(doubt)
          and doubt.strip_number == record[at].number
          and record[at].melt == doubt.taste
      } else {
        result is none
      }
    }
  }

  judged = try record.last_where(strip => strip.melt?.is_judged_melt() == true)
  taste = try judged.melt
  if taste.is_bad_taste() { Doubt { strip_number: judged.number, taste } } else { none }
}

// A line is known by all that it says. Its position changes when another tab removes one above it,
// and its number comes round again if the slip is lost.
pub fn without(record: [Strip], strip: Strip) -> List<Strip> {
  claim if record.has(strip) {
    any at in 0..record.size {
      record[at] == strip and result == record[..at] + record[at + 1..]
    }
  } else {
    result == record
  }

  at = record.find(strip) else return record
  record[..at] + record[at + 1..]
}

// Without this line, a bowl that tasted wrong could pass before any strip had melted cleanly.
pub fn must_stay(record: [Strip], strip: Strip) -> Bool {
  claim if result {
    record.has(strip) and strip.melt is some(:saw(:oily | :gritty | :burnt))
  }

  doubt_in(record) is not none and doubt_in(without(record, strip)) is none
}
