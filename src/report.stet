// Lays the comparisons out as text for the command.
import printf
import time { Date }
import unicode
import ./replay { Outcome }
import ./standings { Comparison }

pub fn render(comparisons: [Comparison], date: Date) -> Text {
  if comparisons.is_empty() { return "No policy had begun by {date}.\n" }

  comparisons.map(comparison => heading(comparison, date) + summary(comparison)).join("\n")
}

fn heading(comparison: Comparison, date: Date) -> Text {
  timing = if comparison.renewal > date {
    "at renewal on {comparison.renewal}"
  } else {
    "without cover from {comparison.renewal}, if insured again on {date}"
  }

  var text = line("{comparison.vehicle} (entitlement since {comparison.since}), {timing}")
  for item in comparison.open_claims { text.add(line("Claim {item.id} of {item.date} is open.")) }
  text
}

fn summary(comparison: Comparison) -> Text {
  is_open = not comparison.open_claims.is_empty()
  var rows: List<List<Text>> = [
    if is_open { ["Insurer", "Best", "Worst"] } else { ["Insurer", "Standing"] },
  ]
  for standing in comparison.standings {
    var row: List<Text> = [standing.insurer, describe(standing.best)]
    if is_open { row.push(describe(standing.worst)) }
    rows.push(row)
  }

  unicode.format_table(rows, [])
}

fn describe(outcome: Outcome) -> Text {
  text = "level {outcome.level}, {outcome.discount.text().without_trailing_zeros()}% off"
  if outcome.has_lapsed { "{text} (lapsed)" } else { text }
}

// Names come from files, so they mustn't be able to control the terminal.
fn line(text: Str) -> Text { "{printf.replace_control_chars(text)}\n" }
