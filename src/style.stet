// The house styles, and what each asks of an entry.
import ./numbering { Entry }

pub table Style | shortest: MinLength {
  american      | 3
}

pub type MinLength = Int where 2 <= it <= 99

// A style, and the changes that were asked of it.
pub data Rules { style: Style, min_length: MinLength? = none }

pub fn Rules.shortest(self) -> MinLength { @min_length else @style.shortest }

pub fn short_entries(entries: [Entry], rules: Rules) -> List<Entry> {
  entries.filter(entry => entry.answer.size < rules.shortest())
}
