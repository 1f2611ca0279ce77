// The record of a bowl's earlier strips, and what follows from it.
import ./causes { Cause }
import ./evidence { Answer, next_check }
import ./finding { Outlook, conclude }
import ./slip { Slip }

// What she did to the bowl between one strip and the next.
pub type Treatment = nothing | remedy(Cause) | tempered_again | new_bowl

pub fn Treatment.label(self) -> Str {
  match self {
    :nothing => "Nothing"
    :remedy(cause) => cause.title
    :tempered_again => "Tempered it again"
    :new_bowl => "This is a new bowl"
  }
}

// What a finished slip said. It's kept as she read it, even if the key is changed later.
pub data Verdict { causes: List<Cause>, outlook: Outlook }

// A line of the record. It has no verdict if its slip wasn't finished.
pub data Strip { number: Int, verdict: Verdict?, melt: Answer?, done_next: Treatment }

pub fn verdict_of(slip: Slip) -> Verdict? {
  spec found = conclude(slip.answers)
  claim (result is none) == (next_check(slip.answers) is not none)
  claim if result is some(said) { said.causes == found.causes and said.outlook == found.outlook }

  if next_check(slip.answers) is not none { return none }
  concluded = conclude(slip.answers)
  Verdict { causes: concluded.causes, outlook: concluded.outlook }
}

// What she can say that she did after this slip.
pub fn treatments(slip: Slip) -> List<Treatment> {
  claim result.has(:nothing) and result.has(:tempered_again) and result.has(:new_bowl)
  claim every cause: Cause {
    result.has(:remedy(cause))
      == (cause != :in_temper and cause.can_retemper and verdict_of(slip) is some(said) and said.causes.has(cause))
  }

  named = verdict_of(slip)?.causes else []
  faults = named.filter(cause => cause != :in_temper and cause.can_retemper)
  [Treatment.nothing] + faults.map(cause => Treatment.remedy(cause)) + [Treatment.tempered_again, :new_bowl]
}
