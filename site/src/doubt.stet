// An earlier strip's bad taste, and what this strip's melt makes of it.
import ./evidence { Answer }

// An earlier strip tasted wrong, and she hasn't been able to judge a melt since.
pub data Doubt { strip_number: Int, taste: Answer } where taste.is_bad_taste()

// A doubt that a finding has to report, with the number of the strip that raised it.
pub type EarlierTaste = repeated(strip_number: Int) | unsettled(strip_number: Int)

// This is none after a clean melt or a different bad taste, which are judged by themselves.
pub fn Doubt.after(self, answers: [Answer]) -> EarlierTaste? {
  if answers.has(@taste) { return :repeated(@strip_number) }
  if answers.any(answer => answer.is_judged_melt()) { none } else { :unsettled(@strip_number) }
}
