// Which twigs of a mat hang together. It doesn't matter which is on top where they cross.
import ./twig { Twig }

// Two twigs are in one piece when a chain of crossings between the mat's twigs joins them.
pub spec fn are_joined(mat: [Twig], one: Twig, another: Twig) -> Bool {
  any chain: List<Twig> {
    is_chain(mat, chain) and chain.first() == one and chain.last() == another
  }
}

spec fn is_chain(mat: [Twig], chain: [Twig]) -> Bool {
  (every twig in chain { mat.has(twig) })
    and (every at in 1..chain.size { cross(chain[at - 1], chain[at]) })
}

pub spec fn is_one_piece(mat: [Twig]) -> Bool {
  every one in mat {
    every another in mat { are_joined(mat, one, another) }
  }
}

fn cross(one: Twig, another: Twig) -> Bool {
  one.arc().crossed_by(another.arc()) is not none or another.arc().crossed_by(one.arc()) is not none
}
