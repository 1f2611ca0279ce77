// The kitchen knowledge: which signs each cause can leave on a strip.
import ./causes { Cause }
import ./checks { Check }
import ./signs { Sign }

// Cold makes any chocolate firm, even one that would have stayed soft on the bench.
pub fn can_show(cause: Cause, sign: Sign, is_chilled: Bool) -> Bool {
  is_firmed_by_cold = is_chilled
    and cause is :under_seeded | :overheated | :stray_fat
    and sign is :hard | :smooth | :sharp_snap
  is_firmed_by_cold or can_show_anywhere(cause, sign)
}

// Where kitchens differ the table says yes, since keeping a cause too long costs one more
// question, and dropping it gives a wrong finding.
table can_show_anywhere(cause: Cause, sign: Sign) -> Bool {
  // Where the strip set can clear the room, but says nothing about the bowl.
  :warm_room     | :cool_bench or :fridge                    => false
  :condensation  | :cool_bench or :warm_spot                 => false
  _              | :cool_bench or :warm_spot or :fridge      => true

  // Each cause has a row for how it sets, how it looks, how it feels, and how it snaps and melts.
  :in_temper     | :on_time or :level                        => true
  :in_temper     | :glossy or :unmarked                      => true
  :in_temper     | :hard or :smooth                          => true
  :in_temper     | :sharp_snap or :creamy                    => true

  :warm_room     | :late or :very_late or :level             => true
  :warm_room     | :part_dull or :dull or :unmarked or :streaks or :blotches => true
  :warm_room     | :soft or :greasy                          => true
  :warm_room     | :soft_break or :bends or :creamy or :instant => true

  :condensation  | :on_time or :level                        => true
  :condensation  | :part_dull or :dull or :blotches or :dust => true
  :condensation  | :hard or :sticky or :rough                => true
  :condensation  | :sharp_snap or :creamy                    => true

  :under_stirred | :on_time or :late or :in_patches or :level or :lumpy => true
  :under_stirred | :glossy or :part_dull or :streaks or :blotches => true
  :under_stirred | :hard or :soft or :smooth or :greasy      => true
  :under_stirred | :sharp_snap or :soft_break or :creamy or :instant => true

  :over_seeded   | :on_time or :level or :thick or :lumpy    => true
  :over_seeded   | :part_dull or :dull or :unmarked or :streaks => true
  :over_seeded   | :hard or :smooth                          => true
  :over_seeded   | :sharp_snap or :creamy                    => true

  :under_seeded  | :late or :in_patches or :level            => true
  :under_seeded  | :glossy or :part_dull or :dull or :unmarked or :streaks or :blotches => true
  :under_seeded  | :soft or :greasy                          => true
  :under_seeded  | :soft_break or :bends or :crumbles or :instant => true

  :overheated    | :very_late or :level                      => true
  :overheated    | :glossy or :dull or :unmarked or :streaks or :blotches => true
  :overheated    | :soft or :greasy                          => true
  :overheated    | :soft_break or :bends or :crumbles or :instant => true

  :stray_fat     | :on_time or :late or :very_late or :level => true
  :stray_fat     | :glossy or :dull or :unmarked or :blotches => true
  :stray_fat     | :hard or :soft or :smooth or :greasy      => true
  :stray_fat     | :soft_break or :bends or :oily            => true

  :moisture      | :on_time or :late or :thick or :lumpy     => true
  :moisture      | :part_dull or :dull or :unmarked or :dust or :specks => true
  :moisture      | :hard or :sticky or :rough                => true
  :moisture      | :crumbles or :gritty                      => true

  :scorched      | :on_time or :late or :thick or :lumpy     => true
  :scorched      | :dull or :unmarked or :specks             => true
  :scorched      | :hard or :smooth or :rough                => true
  :scorched      | :crumbles or :burnt                       => true

  _              | _                                         => false
}

// Whatever is wrong, every check has a true answer that leaves the real cause standing.
claim every cause: Cause {
  every check: Check {
    any sign: Sign { sign.check == check and can_show_anywhere(cause, sign) }
  }
}

// No cause hides behind another: each can show something that rules the other out.
claim every one: Cause {
  every other: Cause {
    one == other or every is_chilled: Bool {
      any sign: Sign {
        can_show(one, sign, is_chilled) and not can_show(other, sign, is_chilled)
      }
    }
  }
}

// The melt tells a ruined bowl from one that can be saved, wherever the strip set. The stamp
// relies on that.
pub proof fn only_ruin_tastes_wrong(cause: Cause, sign: Sign, is_chilled: Bool) {
  require sign.check == :melt and can_show(cause, sign, is_chilled)
  claim cause.can_retemper == (sign is :creamy | :instant)
}

// The cold only ever keeps a cause, and only for a sign of firmness in a cause of soft chocolate.
pub proof fn cold_excuses_nothing_else(cause: Cause, sign: Sign) {
  require can_show(cause, sign, is_chilled: true) != can_show(cause, sign, is_chilled: false)
  claim can_show(cause, sign, is_chilled: true)
  claim cause is :under_seeded | :overheated | :stray_fat and sign is :hard | :smooth | :sharp_snap
}

// Whether some answer to the check would rule out one of these causes and keep another.
pub fn tells_apart(check: Check, causes: [Cause], is_chilled: Bool) -> Bool {
  Sign.all.any(
    sign => sign.check == check
      and causes.any(cause => can_show(cause, sign, is_chilled))
      and causes.any(cause => not can_show(cause, sign, is_chilled))
  )
}

expect tells_apart(:snap, [:in_temper, :stray_fat], is_chilled: false)
expect not tells_apart(:snap, [:in_temper, :condensation], is_chilled: false)
expect not tells_apart(:melt, [:scorched], is_chilled: false)
expect not tells_apart(:melt, [], is_chilled: false)
expect tells_apart(:touch, [:overheated, :stray_fat], is_chilled: false)
expect not tells_apart(:touch, [:overheated, :stray_fat], is_chilled: true)
