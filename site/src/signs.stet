// What each check can find. Every sign is a tick box on the slip.
import ./checks { Check }

pub table Sign | check: Check | label: Str           | detail: Str {
  cool_bench   | :place       | "On a cool bench"    | "Dry, and up to 22 °C (72 °F)"
  warm_spot    | :place       | "Somewhere warm"     | "By an oven, in sun or in a hot room"
  fridge       | :place       | "Fridge or damp air" | "Chilled, or near steam"
  on_time      | :time        | "On time"            | "Within 5 minutes, or 7 for milk and white"
  late         | :time        | "Late"               | "Up to about 12 minutes"
  very_late    | :time        | "Very late"          | "Longer still, or it never set"
  in_patches   | :time        | "In patches"         | "Some parts long before others"
  level        | :coat        | "Thin and level"     | "It flowed out flat"
  thick        | :coat        | "Thick and ridged"   | "It held its drips"
  lumpy        | :coat        | "Lumpy"              | "With grains or clots in it"
  glossy       | :shine       | "Even shine"         | "Satin or gloss, end to end"
  part_dull    | :shine       | "Dull in places"     | "Shiny here, flat there"
  dull         | :shine       | "Dull all over"      | "Flat, like cardboard"
  unmarked     | :marks       | "One even colour"    | "No marks at all"
  streaks      | :marks       | "Pale streaks"       | "Grey lines or swirls"
  blotches     | :marks       | "Pale blotches"      | "Spots, rings or mottling"
  dust         | :marks       | "White dust or dew"  | "A fine frost, or tiny beads"
  specks       | :marks       | "Dark specks"        | "Darker than the rest"
  hard         | :touch       | "Dry and hard"       | "Your finger came away clean"
  soft         | :touch       | "Soft or melting"    | "It gave way at once"
  sticky       | :touch       | "Damp or sticky"     | "Firm, but like a licked sweet"
  smooth       | :rub         | "Smooth"             | "And slow to soften"
  greasy       | :rub         | "Greasy"             | "It turned slippery at once"
  rough        | :rub         | "Rough"              | "Like fine sandpaper"
  sharp_snap   | :snap        | "Sharp snap"         | "One clean crack"
  soft_break   | :snap        | "Soft break"         | "With hardly a sound"
  bends        | :snap        | "Bends"              | "It folded or tore"
  crumbles     | :snap        | "Crumbles"           | "It fell into bits"
  creamy       | :melt        | "Slow and creamy"    | "Firm at first, then smooth"
  instant      | :melt        | "Gone at once"       | "Soft from the start, but clean"
  oily         | :melt        | "Oily or waxy"       | "It left a film behind"
  gritty       | :melt        | "Gritty"             | "Sandy to the end, but not burnt"
  burnt        | :melt        | "Burnt"              | "Acrid or smoky"
}

pub fn signs_of(check: Check) -> List<Sign> { Sign.all.filter(sign => sign.check == check) }
