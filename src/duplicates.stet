// Finds the answers that a grid uses more than once.
import ./grid { unfilled }
import ./numbering { Entry }

// Returns the entries of each repeated answer, in the order that they were given. An entry with an
// unfilled square has no answer yet, so it repeats nothing.
pub fn repeated_answers(entries: [Entry]) -> List<List<Entry>> {
  claim every uses in result {
    uses.size >= 2
      and is_filled(uses[0])
      and uses == entries.filter(entry => entry.answer == uses[0].answer)
  }

  // An answer is one fault, however often it's used.
  claim result.all_distinct(uses => uses[0].answer)

  // No two entries with the same answer get past.
  claim every j in 0..entries.size {
    every i in 0..j {
      if is_filled(entries[i]) and entries[i].answer == entries[j].answer {
        result.any(uses => uses.has(entries[i]) and uses.has(entries[j]))
      }
    }
  }

  claim result.is_empty() == has_no_repeats(entries)

  entries
    .group_by(entry => entry.answer)
    .values()
    .filter(uses => uses.size >= 2 and not uses[0].answer.has(unfilled))
}

pub spec fn has_no_repeats(entries: [Entry]) -> Bool {
  every j in 0..entries.size {
    every i in 0..j {
      not is_filled(entries[i]) or entries[i].answer != entries[j].answer
    }
  }
}

pub spec fn is_filled(entry: Entry) -> Bool { not entry.answer.has('?') }
