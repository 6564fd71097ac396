// Writes an audit out for a person to read.
import unicode
import ./audit { Audit }
import ./numbering { Entry }

pub fn render(audit: Audit) -> Text {
  sections: List<Text> = [entry_list("Across", audit.across), entry_list("Down", audit.down)]
  sections.join("\n")
}

fn entry_list(title: Str, entries: [Entry]) -> Text {
  if entries.is_empty() { return "{title}: none\n" }
  rows = entries.map(entry_row)
  section(title, unicode.format_table(rows, [:right, :left, :right]).lines().map(line => "{line}"))
}

fn entry_row(entry: Entry) -> List<Text> {
  ["{entry.number}", entry.word(), "({entry.answer.size})", "{entry.start}"]
}

fn section(title: Str, lines: [Text]) -> Text {
  var text = "{title}\n"
  for line in lines { text.add("  {line}\n") }
  text
}
