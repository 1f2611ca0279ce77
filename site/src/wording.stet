// How each check is put to her.
import ./checks { Check }
import ./slip { Slip }

const from_memory = "From memory only: the strip is past this check."

pub data Wording { question: Str, method: Str }

pub fn wording(slip: Slip, check: Check) -> Wording {
  claim (result.method == from_memory) == not slip.can_inspect(check)

  if slip.can_inspect(check) {
    Wording { question: question(check), method: method(check) }
  } else {
    Wording { question: question_from_memory(check), method: from_memory }
  }
}

table question(check: Check) -> Str {
  :place => "Where did the strip set?"
  :time  => "How soon did it lose its wet look?"
  :coat  => "How does the coat lie?"
  :shine => "How does it take the light?"
  :marks => "Are there any marks on it?"
  :touch => "How does it feel to one touch?"
  :rub   => "How does it feel when rubbed?"
  :snap  => "How does it break?"
  :melt  => "How does it melt?"
}

table method(check: Check) -> Str {
  :place => "Leave it on its paper, and keep your fingers off it."
  :time  => "Count from when you dipped it. A fair guess will do."
  :coat  => "Lift it by the paper, and look along it from the side."
  :shine => "Tilt it under a lamp. If it's still wet, tick Can't tell."
  :marks => "Look closely at the top, from end to end."
  :touch => "Rest a dry fingertip on one corner for two seconds."
  :rub   => "Rub the top, and go by feel. This spoils the surface."
  :snap  => "Peel it off the paper, and break it beside your ear."
  :melt  => "Let a piece melt on your tongue, without chewing."
}

table question_from_memory(check: Check) -> Str {
  :place or :time => question(check)
  :coat           => "How did the coat lie?"
  :shine          => "How did it take the light?"
  :marks          => "Were there any marks on it?"
  :touch          => "How did it feel to the first touch?"
  :rub            => "How did it feel when rubbed?"
  :snap           => "How did it break?"
  :melt           => "How did it melt?"
}
