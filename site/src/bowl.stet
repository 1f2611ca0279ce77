// The record of a bowl's earlier strips, and what follows from it.
import ./causes { Cause }
import ./evidence { Answer, next_check }
import ./finding { Outlook, conclude }
import ./slip { Slip }

// What a finished slip said. It's kept as she read it, even if the key is changed later.
pub data Verdict { causes: List<Cause>, outlook: Outlook }

// A line of the record. It has no verdict if its slip wasn't finished.
pub data Strip { number: Int, verdict: Verdict?, melt: Answer? }

pub fn verdict_of(slip: Slip) -> Verdict? {
  spec found = conclude(slip.answers)
  claim (result is none) == (next_check(slip.answers) is not none)
  claim if result is some(said) { said.causes == found.causes and said.outlook == found.outlook }

  if next_check(slip.answers) is not none { return none }
  concluded = conclude(slip.answers)
  Verdict { causes: concluded.causes, outlook: concluded.outlook }
}
