// An earlier strip's bad taste, and what this strip's melt makes of it.
import ./evidence { Answer }

// An earlier strip tasted wrong, and she hasn't been able to judge a melt since.
pub data Doubt { strip_number: Int, taste: Answer } where taste.is_bad_taste()

pub fn confirms(answers: [Answer], doubt: Doubt?) -> Bool {
  doubt is some(earlier) and answers.has(earlier.taste)
}

// An earlier strip tasted wrong, and she hasn't been able to judge this one's melt.
pub fn leaves_in_doubt(answers: [Answer], doubt: Doubt?) -> Bool {
  doubt is not none and not answers.any(answer => answer is :saw(sign) and sign.check == :melt)
}
