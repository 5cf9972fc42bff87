// The members of the landing party, and what sets each apart.
import ./pose { Fall }

// `reaction` is the ticks that it takes to set off, `speed` is how far it gallops in a tick, and
// `grip` is how much of that it loses in each tick of a skid.
pub table Character | title: Str  | nature: Str                     | reaction: Int | speed: F64 | grip: F64 {
  huggins           | "Huggins"   | "Leads from the front"          | 14            | 6.8        | 0.17
  doris             | "Doris"     | "Never looks down"              | 34            | 5.8        | 0.22
  major             | "The Major" | "Shipped without brakes"        | 52            | 6.2        | 0.11
  spud              | "Spud"      | "Just happy to be here"         | 24            | 7.4        | 0.26
  brolly            | "Brolly"    | "Still hasn't finished landing" | 76            | 5.4        | 0.24
}

// A fall that's listed twice is a specialty.
pub table repertoire(character: Character) -> List<Fall> {
  :huggins => [:faceplant, :faceplant, :splits, :backflop]
  :doris   => [:backflop, :backflop, :sit, :starfish]
  :major   => [:sit, :sit, :faceplant, :splits]
  :spud    => [:cartwheel, :cartwheel, :starfish, :headstand]
  :brolly  => [:starfish, :starfish, :backflop, :cartwheel]
}
