// The usual temperatures for each kind of chocolate.

// A range in degrees Celsius.
pub data Degrees { low: Int, high: Int }

fn degrees(low: Int, high: Int) -> Degrees { Degrees { low, high } }

pub table Chocolate | title: Str | melting: Degrees | cooling: Degrees | working: Degrees {
  dark              | "Dark"     | degrees(45, 50)  | degrees(27, 28)  | degrees(31, 32)
  milk              | "Milk"     | degrees(40, 45)  | degrees(26, 27)  | degrees(29, 30)
  white             | "White"    | degrees(40, 43)  | degrees(25, 26)  | degrees(28, 29)
}

pub fn Degrees.celsius(self) -> Text { "{@low}–{@high} °C" }
pub fn Degrees.fahrenheit(self) -> Text { "{to_fahrenheit(@low)}–{to_fahrenheit(@high)} °F" }
pub fn Degrees.in_both(self) -> Text { "{@celsius()} ({@fahrenheit()})" }

// Adding 2 before dividing by 5 rounds to the nearest degree.
fn to_fahrenheit(celsius: Int) -> Int { (celsius * 9 + 2).floor_div(5) + 32 }

expect [27, 28, 29, 30, 31].map(to_fahrenheit) == [81, 82, 84, 86, 88]
