import ./signs { signs_of }

// The key read the other way round: for each sign, every cause that it leaves standing on a strip
// that wasn't chilled. It's a second copy on purpose, so that no cell changes by accident.
table left_by(sign: Sign) -> List<Cause> {
  :cool_bench => all_but([:warm_room, :condensation])
  :warm_spot  => all_but([:condensation])
  :fridge     => all_but([:warm_room])

  :on_time    => all_but([:warm_room, :under_seeded, :overheated])
  :late       => [:warm_room, :under_stirred, :under_seeded, :stray_fat, :moisture, :scorched]
  :very_late  => [:warm_room, :overheated, :stray_fat]
  :in_patches => [:under_stirred, :under_seeded]

  :level      => all_but([:moisture, :scorched])
  :thick      => [:over_seeded, :moisture, :scorched]
  :lumpy      => [:under_stirred, :over_seeded, :moisture, :scorched]

  :glossy     => [:in_temper, :under_stirred, :under_seeded, :overheated, :stray_fat]
  :part_dull  => all_but([:in_temper, :overheated, :stray_fat, :scorched])
  :dull       => all_but([:in_temper, :under_stirred])

  :unmarked   => all_but([:condensation, :under_stirred])
  :streaks    => [:warm_room, :under_stirred, :over_seeded, :under_seeded, :overheated]
  :blotches   => all_but([:in_temper, :over_seeded, :moisture, :scorched])
  :dust       => [:condensation, :moisture]
  :specks     => [:moisture, :scorched]

  :hard       => all_but([:warm_room, :under_seeded, :overheated])
  :soft       => [:warm_room, :under_stirred, :under_seeded, :overheated, :stray_fat]
  :sticky     => [:condensation, :moisture]

  :smooth     => [:in_temper, :under_stirred, :over_seeded, :stray_fat, :scorched]
  :greasy     => [:warm_room, :under_stirred, :under_seeded, :overheated, :stray_fat]
  :rough      => [:condensation, :moisture, :scorched]

  :sharp_snap => [:in_temper, :condensation, :under_stirred, :over_seeded]
  :soft_break => [:warm_room, :under_stirred, :under_seeded, :overheated, :stray_fat]
  :bends      => [:warm_room, :under_seeded, :overheated, :stray_fat]
  :crumbles   => [:under_seeded, :overheated, :moisture, :scorched]

  :creamy     => [:in_temper, :warm_room, :condensation, :under_stirred, :over_seeded]
  :instant    => [:warm_room, :under_stirred, :under_seeded, :overheated]
  :oily       => [:stray_fat]
  :gritty     => [:moisture]
  :burnt      => [:scorched]
}

fn all_but(ruled_out: [Cause]) -> List<Cause> {
  Cause.all.filter(cause => not ruled_out.has(cause))
}

test "each sign leaves just the causes that are listed for it" {
  sign = Sign.all[each(0..Sign.all.size)]
  expect Cause.all.filter(cause => can_show(cause, sign, is_chilled: false)) == left_by(sign)
}

// A label on the wrong sign would change a finding as surely as a wrong cell.
test "each check offers its own signs, under their own labels" {
  offered =
    Check.all.map(check => signs_of(check).map(sign => "{sign.name}: {sign.label}").join(", "))
  expect offered == [
    "cool_bench: On a cool bench, warm_spot: Somewhere warm, fridge: Fridge or damp air",
    "on_time: On time, late: Late, very_late: Very late, in_patches: In patches",
    "level: Thin and level, thick: Thick and ridged, lumpy: Lumpy",
    "glossy: Even shine, part_dull: Dull in places, dull: Dull all over",
    "unmarked: One even colour, streaks: Pale streaks, blotches: Pale blotches, dust: White dust or dew, specks: Dark specks",
    "hard: Dry and hard, soft: Soft or melting, sticky: Damp or sticky",
    "smooth: Smooth, greasy: Greasy, rough: Rough",
    "sharp_snap: Sharp snap, soft_break: Soft break, bends: Bends, crumbles: Crumbles",
    "creamy: Slow and creamy, instant: Gone at once, oily: Oily or waxy, gritty: Gritty, burnt: Burnt",
  ]
}
