// The page's state: the slip that's being filled in.
import ./chocolate { Chocolate }
import ./evidence { Answer, next_check, standing }
import ./slip { Slip }

pub var chocolate = Chocolate.dark
pub var slip = Slip()
pub live asking = next_check(@slip.answers)
pub live causes = standing(@slip.answers)

pub fn tick(answer: Answer) { @slip.tick(answer) }

pub fn choose(kind: Chocolate) { @chocolate = kind }
