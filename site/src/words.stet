// What the page says about each level and each lift.
import ./egg { Verdict }
import ./level { Challenge, Level }
import ./place { Place }

pub fn briefing(place: Place) -> Str {
  match place {
    :puzzle(level) => story(level)
    :own => "No puzzle here. Cut and bend as many as twenty twigs, set the ring, and weave whatever you like."
    :shared(_) =>
      "Someone has sent you this. Lift it, or mend it. Nothing is saved unless you keep it."
  }
}

table story(level: Level) -> Str {
  :crossing => "The wren's nest falls apart for want of one crossing. Click where the two white twigs cross, to swap over for under. Then lift it."
  :missing  => "One more twig would lock these five. Drag it in from the door, turn it by either end, and weave it over and under."
  :scratch  => "A bare floor. Weave a mat that covers the dotted ring, with no hole as wide as an egg. Three twigs each way will do."
  :dominoes => "Just one twig is loose, and it takes all the rest with it. Several flips would seem to fix it, but most loosen another."
  :wreath   => "She's proud of this one, and every twig holds. But look at the middle. A twig only stops an egg if it's still there after the lift."
  :willow   => "Willow bends so far that two twigs can cross twice, and both crossings count."
  :gale     => "The wind has rattled the mailbox all night. Every twig is in its place, and not one of them holds."
  :kindling => "All that she could find today is short. Each stick still needs its three crossings."
  :clutch   => "Six eggs are on the way. Here are the longest twigs in the garden: build her the nest of her life."
}

pub fn headline(verdict: Verdict) -> Str {
  match verdict {
    :no_mat => "Nothing held"
    :in_pieces(_) => "The nest came apart"
    :wide_holes(_) => "The egg fell through"
    :ring_uncovered => "The egg rolled off"
    :safe => "It holds!"
  }
}

pub fn explanation(verdict: Verdict, kept: Int, eggs: Int) -> Text {
  match verdict {
    :no_mat => "A twig has to go over, under, over, or the reverse, on twigs that are held too."
    :in_pieces(count) => "{kept} twigs held, but in {count} separate pieces."
    :wide_holes(count) =>
      "{kept} twigs held, but they leave {count.with_noun("hole", "holes")} wider than an egg."
    :ring_uncovered => "{kept} twigs held, but their mat doesn't cover all of the dotted ring."
    :safe => "{kept} twigs lifted as one, without a drop of glue. The wren has laid {eggs.with_noun("egg", "eggs")}."
  }
}

pub fn dare(challenge: Challenge) -> Text {
  match challenge {
    :flips(limit) => "For a feather, flip only {limit.with_noun("crossing", "crossings")}."
    :moves(limit) => "For a feather, move only {limit.with_noun("twig", "twigs")}."
    :twigs(limit) => "For a feather, use only {limit} twigs."
  }
}

pub fn so_far(challenge: Challenge, spent: Int?) -> Text {
  count = spent else return "No twig may move, so undo that or start over."
  match challenge {
    :flips(_) => "{count} flipped so far"
    :moves(_) => "{count} moved so far"
    :twigs(_) => "{count} used so far"
  }
}
