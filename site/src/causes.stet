// The causes that the key tells apart. They run from the least trouble to put right to the most,
// which is the order to try them in when several remain.
pub table Cause | title: Str             | can_retemper: Bool {
  in_temper     | "Nothing wrong"        | true
  warm_room     | "Room too warm"        | true
  condensation  | "Condensation"         | true
  under_stirred | "Too little stirring"  | true
  over_seeded   | "Over-crystallised"    | true
  under_seeded  | "Too little seed"      | true
  overheated    | "Overheating"          | true
  stray_fat     | "Stray fat or oil"     | false
  moisture      | "Moisture in the bowl" | false
  scorched      | "Scorching"            | false
}
