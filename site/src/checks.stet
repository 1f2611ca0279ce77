// The checks that the slip can ask for, and what each one costs the strip.

// How much of the strip has been used up, from least to most.
pub table Wear | rank: Int {
  intact       | 0
  rubbed       | 1
  broken       | 2
  tasted       | 3
}

pub table Stage | title: Str               | cost: Str {
  set           | "How it set"             | "Hands off"
  look          | "How it looks"           | "Hands off"
  feel          | "How it feels"           | "Marks the strip"
  destroy       | "How it snaps and melts" | "Destroys the strip"
}

// The checks are asked in this order. `leaves` is the state of the strip once one has been made.
pub table Check | stage: Stage | leaves: Wear | title: Str {
  place         | :set         | :intact      | "Setting place"
  time          | :set         | :intact      | "Setting time"
  coat          | :set         | :intact      | "Coat"
  shine         | :look        | :intact      | "Shine"
  marks         | :look        | :intact      | "Markings"
  touch         | :feel        | :intact      | "First touch"
  rub           | :feel        | :rubbed      | "Texture"
  snap          | :destroy     | :broken      | "The snap"
  melt          | :destroy     | :tasted      | "The melt"
}

// No check comes after one that spoils more of the strip, and the stages never go backward.
claim every earlier: Check {
  every later: Check {
    if earlier.number() < later.number() {
      earlier.leaves.rank <= later.leaves.rank and Int(earlier.stage) <= Int(later.stage)
    }
  }
}

// The number that's printed beside a check.
pub fn Check.number(self) -> Int { Int(self) + 1 }
