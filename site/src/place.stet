// Where the player is: in one of the puzzles, at a nest of their own, or at one from a link.
import ./design { Design }
import ./layouts { own_starting_nest, starting_nest }
import ./level { Level }

pub type Place = puzzle(Level) | own | shared(Design)

// These are the tabs, in order.
pub const places: List<Place> = Level.all.map(level => Place.puzzle(level)) + [Place.own]

// A shared nest borrows the last tab.
pub fn Place.tab(self) -> Place {
  if self is :puzzle(level) { :puzzle(level) } else { :own }
}

pub fn Place.level(self) -> Level? {
  if self is :puzzle(level) { level } else { none }
}

// The places that are saved. A shared nest isn't among them, so there's no way to write one down.
pub type SavedPlace = puzzle(Level) | own

pub fn Place.as_saved(self) -> SavedPlace? {
  claim (result is none) == (self is :shared(_))

  match self {
    :puzzle(level) => SavedPlace.puzzle(level)
    :own => SavedPlace.own
    :shared(_) => none
  }
}

pub fn Place.has_tools(self) -> Bool { self is not :puzzle(_) }

pub fn Place.next(self) -> Place? {
  if (try @level()).next() is some(level) { Place.puzzle(level) } else { Place.own }
}

pub fn Place.title(self) -> Str {
  match self {
    :puzzle(level) => level.title
    :own => "Your own nest"
    :shared(_) => "A shared nest"
  }
}

pub fn Place.eggs(self) -> Int { @level()?.eggs else 1 }

// What Start over gives.
pub fn Place.start(self) -> Design {
  match self {
    :puzzle(level) => Design { nest: starting_nest(level), ring: level.ring }
    :own => Design { nest: own_starting_nest(), ring: 60 }
    :shared(design) => design
  }
}
