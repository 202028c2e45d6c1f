// Generated ways to write one name.
import unicode
import ../../share/worksheet { Name }

pub type Space = space | tab | no_break | narrow_no_break | figure_space | em_space | line_break

table character(space: Space) -> Str {
  :space           => " "
  :tab             => "\t"
  :no_break        => "\u{a0}"
  :narrow_no_break => "\u{202f}"
  :figure_space    => "\u{2007}"
  :em_space        => "\u{2003}"
  :line_break      => "\n"
}

pub type Spaces = List<Space> where it.size <= 3

// However it's spelled, a name reads the same. Its words have `gap` and then `wider` between them.
pub data Spelling {
  shouts: Bool = false,
  ends: Spaces = [],
  gap: Space = :space,
  wider: Spaces = [],
}

pub fn Spelling.of(self, words: [Str]) -> Name {
  (ends, wider) = (@ends.map(character).join(""), @wider.map(character).join(""))
  text: Text = "{ends}{words.join("{character(@gap)}{wider}")}{ends}"
  Name.of(if @shouts { unicode.upper(text) } else { text }) else panic("it's short")
}
