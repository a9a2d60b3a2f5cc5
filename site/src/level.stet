// The puzzles, in the order that they're played.
import json { Json }
import ./design { Ring }
import ./twig { Bend, Length }

// What a nest has to stay within to earn a feather.
pub type Challenge = flips(limit: Int) | moves(limit: Int) | twigs(limit: Int)

pub fn Challenge.limit(self) -> Int {
  match self {
    :flips(limit) | :moves(limit) | :twigs(limit) => limit
  }
}

// A level's twigs all have one length and one bend. `ring` is the radius that its mat has to cover.
pub table Level | title: Str | twigs: Int | length: Length | bend: Bend | ring: Ring | eggs: Int
    | challenge: Challenge {
  crossing | "One wrong crossing"    | 6  | 440 | 30  | 105 | 1 | :flips(1)
  missing  | "The missing twig"      | 6  | 440 | 30  | 62  | 1 | :moves(1)
  scratch  | "From scratch"          | 7  | 440 | 20  | 70  | 1 | :twigs(5)
  dominoes | "Dominoes"              | 9  | 480 | 45  | 165 | 3 | :flips(1)
  wreath   | "All rim and no middle" | 12 | 480 | 45  | 90  | 3 | :moves(2)
  willow   | "Green willow"          | 6  | 460 | 170 | 100 | 2 | :twigs(4)
  gale     | "After the gale"        | 12 | 500 | 60  | 195 | 5 | :flips(3)
  kindling | "Kindling"              | 12 | 240 | 20  | 100 | 2 | :twigs(8)
  clutch   | "A full clutch"         | 14 | 500 | 60  | 190 | 6 | :twigs(10)
}

pub Level is Json

pub fn Level.number(self) -> Int { Int(self) + 1 }
pub fn Level.next(self) -> Level? { Level.all.get(Int(self) + 1) }
