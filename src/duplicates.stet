// Finds the answers that a grid uses more than once.
import ./numbering { Entry }

// Returns the entries of each repeated answer, in the order that they were given.
pub fn repeated_answers(entries: [Entry]) -> List<List<Entry>> {
  claim every uses in result {
    uses.size >= 2 and uses == entries.filter(entry => entry.answer == uses[0].answer)
  }

  // An answer is one fault, however often it's used.
  claim result.all_distinct(uses => uses[0].answer)

  // No two entries with the same answer get past.
  claim every j in 0..entries.size {
    every i in 0..j {
      if entries[i].answer == entries[j].answer {
        result.any(uses => uses.has(entries[i]) and uses.has(entries[j]))
      }
    }
  }

  claim result.is_empty() == has_no_repeats(entries)

  entries.group_by(entry => entry.answer).values().filter(uses => uses.size >= 2)
}

pub spec fn has_no_repeats(entries: [Entry]) -> Bool {
  every j in 0..entries.size {
    every i in 0..j { entries[i].answer != entries[j].answer }
  }
}
