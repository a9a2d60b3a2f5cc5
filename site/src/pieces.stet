// Which twigs of a mat hang together. It doesn't matter which is on top where they cross.
import ./crossing { Pair }
import ./nest { Nest }
import ./twig { Twig }

// Two twigs are in one piece when a chain of crossings between the mat's twigs joins them.
pub spec fn are_joined(mat: [Twig], one: Twig, another: Twig) -> Bool {
  any chain: Chain { chain.joins(mat, one, another) }
}

pub spec fn is_one_piece(mat: [Twig]) -> Bool { are_all_joined(mat, mat) }

spec fn are_all_joined(mat: [Twig], group: [Twig]) -> Bool {
  every one in group {
    every another in group { are_joined(mat, one, another) }
  }
}

spec data Chain { twigs: List<Twig> }

spec fn Chain.joins(self, mat: [Twig], one: Twig, another: Twig) -> Bool {
  @twigs.first() == one
    and @twigs.last() == another
    and (every twig in @twigs { mat.has(twig) })
    and (every at in 1..@twigs.size { cross(@twigs[at - 1], @twigs[at]) })
}

fn cross(one: Twig, another: Twig) -> Bool {
  one.arc().crossed_by(another.arc()) is not none or another.arc().crossed_by(one.arc()) is not none
}

pub proof fn a_chain_is_made_of_the_nests_own_crossings(nest: Nest, pair: Pair) {
  require 0 <= pair.first < nest.twigs.size and 0 <= pair.second < nest.twigs.size
  claim cross(nest.twigs[pair.first], nest.twigs[pair.second])
    == (nest.has_crossing(pair) or nest.has_crossing(pair.reversed()))
}

pub fn pieces_of(mat: [Twig]) -> List<List<Twig>> {
  claim every piece in result { not piece.is_empty() }
  claim every twig: Twig {
    mat.has(twig) == any piece in result { piece.has(twig) }
  }

  claim every piece in result { are_all_joined(mat, piece) }
  claim are_separate(mat, result)
  claim (result.size <= 1) == is_one_piece(mat)
  claim terminates
  claim never panics

  var pieces = List<List<Twig>>()
  for twig in mat {
    invariant every piece in pieces { is_piece(mat, piece) }
    invariant are_separate(mat, pieces)

    if not pieces.any(piece => piece.has(twig)) { pieces.push(piece_with(twig, mat)) }
  }

  pieces
}

spec fn are_separate(mat: [Twig], pieces: [List<Twig>]) -> Bool {
  every later in 0..pieces.size {
    every earlier in 0..later {
      every one in pieces[earlier] {
        every another in pieces[later] { not are_joined(mat, one, another) }
      }
    }
  }
}

spec fn is_piece(mat: [Twig], group: [Twig]) -> Bool {
  not group.is_empty() and every inside in group {
    mat.has(inside) and every twig: Twig { group.has(twig) == are_joined(mat, inside, twig) }
  }
}

fn piece_with(first: Twig, mat: [Twig]) -> List<Twig> {
  proved require mat.has(first)
  claim result.has(first) and is_piece(mat, result)
  claim terminates

  var piece: List<Twig> = [first], rest = mat.filter(twig => twig != first)
  proof a_twig_is_joined_to_itself(mat, first)
  while rest.find_where(twig => piece.any(inside => cross(inside, twig))) is some(at) {
    invariant piece.has(first) and are_all_joined(mat, piece)
    invariant every twig: Twig { mat.has(twig) == (piece.has(twig) or rest.has(twig)) }
    decreases rest.size

    proof a_crossing_joins_a_twig_to_all(mat, piece, rest[at])
    piece.push(rest.remove(at))
  }

  proof no_chain_leaves(mat, piece)
  piece
}

proof fn a_twig_is_joined_to_itself(mat: [Twig], twig: Twig) {
  require mat.has(twig)
  claim are_joined(mat, twig, twig)

  prove Chain { twigs: [twig] }.joins(mat, twig, twig)
}

proof fn a_crossing_joins_a_twig_to_all(mat: [Twig], group: [Twig], next: Twig) {
  require are_all_joined(mat, group) and mat.has(next)
  require any inside in group { cross(inside, next) }
  claim are_all_joined(mat, group + [next])

  a_twig_is_joined_to_itself(mat, next)
  if group.first_where(inside => cross(inside, next)) is some(inside) {
    prove every twig in group { are_joined(mat, twig, next) and are_joined(mat, next, twig) } by {
      chains_link_up(mat, twig, inside, next, next)
      chains_link_up(mat, next, next, inside, twig)
    }
  }
}

proof fn chains_link_up(mat: [Twig], first: Twig, left: Twig, right: Twig, last: Twig) {
  require are_joined(mat, first, left) and cross(left, right) and are_joined(mat, right, last)
  claim are_joined(mat, first, last)

  prove every one: Chain {
    every another: Chain {
      if one.joins(mat, first, left) and another.joins(mat, right, last) {
        are_joined(mat, first, last)
      }
    }
  } by {
    prove Chain { twigs: one.twigs + another.twigs }.joins(mat, first, last)
  }
}

proof fn no_chain_leaves(mat: [Twig], group: [Twig]) {
  require every inside in group {
    every twig in mat {
      if cross(inside, twig) { group.has(twig) }
    }
  }

  claim every inside in group {
    every twig: Twig {
      if are_joined(mat, inside, twig) { group.has(twig) }
    }
  }
}
