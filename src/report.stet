// Lays the comparisons out as text for the command.
import printf
import time { Date }
import unicode
import ./replay { Outcome, Step }
import ./standings { Comparison, Standing }

const lapse_line = "    the gap in cover is too long, so the level returns to 0\n"

pub fn render(comparisons: [Comparison], date: Date, explain: Bool) -> Text {
  if comparisons.is_empty() { return "No policy had begun by {date}.\n" }

  var sections = List<Text>()
  for comparison in comparisons {
    sections.push(heading(comparison, date) + summary(comparison))
    if explain {
      sections.append(comparison.standings.flat_map(standing => workings(standing)))
    }
  }

  sections.join("\n")
}

fn heading(comparison: Comparison, date: Date) -> Text {
  var text = if comparison.is_spare {
    spare_title(comparison, date)
  } else {
    car_title(comparison, date)
  }

  if comparison.taken_by() is some(next) {
    next_use = "for {next.vehicle} on {next.first_day}"
    text.add(line("Policy {next.id} takes this entitlement {next_use}."))
  }

  for item in comparison.open_claims {
    state = if item.fault == :undecided { "open" } else { "awaiting recovery" }
    text.add(line("Claim {item.id} of {item.date} is {state}."))
  }

  text
}

fn car_title(car: Comparison, date: Date) -> Text {
  subject = "{car.vehicle} (entitlement since {car.since})"
  from = car.uncovered_from else return line("{subject}, at renewal on {car.renewal}")
  var text = line("{subject}, without cover from {from}, if insured again on {date}")
  if car.renewal < from {
    text.add(line("This entitlement has been unused from {car.renewal} (policy {car.policy_id})."))
  }

  text
}

fn spare_title(spare: Comparison, date: Date) -> Text {
  last_use = "{spare.vehicle} (policy {spare.policy_id})"
  line("Spare entitlement since {spare.since}, unused from {spare.renewal}, as of {date}")
    + line("It was last used on {last_use}, which has taken another since.")
}

fn summary(comparison: Comparison) -> Text {
  is_open = not comparison.open_claims.is_empty()
  var rows: List<List<Text>> = [
    if is_open { ["Insurer", "Best", "Worst"] } else { ["Insurer", "Standing"] },
  ]
  for standing in comparison.standings {
    var row: List<Text> = [standing.insurer, describe(standing.best)]
    if is_open { row.push(describe(standing.worst)) }
    rows.push(row)
  }

  unicode.format_table(rows, [])
}

fn describe(outcome: Outcome) -> Text {
  text = "level {outcome.level}, {outcome.discount.text().without_trailing_zeros()}% off"
  if outcome.has_lapsed { "{text} (lapsed)" } else { text }
}

fn workings(standing: Standing) -> List<Text> {
  best = year_by_year(standing.best)
  worst = year_by_year(standing.worst)
  if best == worst { return [line("  {standing.insurer}") + best] }

  [line("  {standing.insurer}, at best") + best, line("  {standing.insurer}, at worst") + worst]
}

fn year_by_year(outcome: Outcome) -> Text {
  var text = ""
  for step in outcome.steps {
    if step.had_lapsed { text.add(lapse_line) }
    text.add("    {step.year.start} to {step.year.renewal}  {step.opening} -> {step.closing}  ")
    text.add(line(reason(step) + brackets(step)))
  }

  if outcome.has_lapsed { text.add(lapse_line) }
  text
}

fn reason(step: Step) -> Text {
  if step.is_paused { return "paused" }
  if step.claims == 0 {
    return if step.year.is_full { "claim-free" } else { "less than a year" }
  }

  claims = step.claims.with_noun("claim", "claims")
  if step.forgiven.is_empty() { claims } else { "{claims}, {step.forgiven.size} forgiven" }
}

fn brackets(step: Step) -> Text {
  if step.noted.is_empty() { return "" }

  listed = step.noted.map(item => "{item.id} {item.kind}: {item.term}").join(", ")
  " ({listed})"
}

// Names come from files, so they mustn't be able to control the terminal.
fn line(text: Str) -> Text { "{printf.replace_control_chars(text)}\n" }
