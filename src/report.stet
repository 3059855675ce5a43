// Writes a settlement for people to read.
import printf
import unicode
import ./deals { Job, Stretch }
import ./gaps { Gap }
import ./ledger { Statement }
import ./near_misses { NearMiss }
import ./settlement { Settlement }
import ./terrain
import ./units { Money }
import ./warnings { Warnings }

// Every owner's statement, and then the village's totals.
pub fn village_report(settled: Settlement) -> Text {
  statements = settled.statements()
  var rows: List<(Text, Money)> = [
    ("Cost of all the work", settled.cost),
    ("Owners' contributions", statements.sum(statement => statement.contribution)),
    ("Grants", settled.granted),
  ]
  for household in settled.households {
    if household.grant > 0 { rows.push(("  to {household.name}", household.grant)) }
  }

  (statements.map(owner_report) + ["The whole village\n" + money_table(rows)]).join("\n")
}

pub fn owner_report(statement: Statement) -> Text {
  var report = line(statement.owner)
  if statement.stretches.is_empty() { report += line("  No stretch to keep up.") }
  for stretch in statement.stretches { report += stretch_report(stretch) }

  var rows: List<(Text, Money)> = [("Work on your stretches", statement.work)]
  for neighbor, payment in statement.balancing {
    if payment > 0 { rows.push(("You pay {neighbor}", payment)) }
    if payment < 0 { rows.push(("{neighbor} pays you", payment)) }
  }

  rows.push(("Your grant", -statement.grant))
  rows.push(("Your contribution, made up of", statement.contribution))
  rows.push(("  your share at the required standard", statement.share))
  if statement.upgrade > 0 { rows.push(("  your upgrades", statement.upgrade)) }
  if statement.credit > 0 {
    rows.push(("  credit for your earlier work", -statement.credit))
  }

  if statement.credit < 0 {
    rows.push(("  your neighbors' earlier work", -statement.credit))
  }

  if statement.grant > 0 { rows.push(("  the grant", -statement.grant)) }
  report + money_table(rows)
}

// What the clerk should check before sending out the statements.
pub fn warning_lines(found: Warnings) -> List<Text> {
  found.gaps.map(gap_warning)
    + found.near_misses.map(near_miss_warning)
    + found.owners_without_boundary.map(owner => "{owner} has no boundary with any other owner")
    + found.assignments_without_boundary.map(assignment_warning)
}

fn assignment_warning(number: Int) -> Text {
  "assignment {number} is on no shared boundary, so it's left out"
}

fn gap_warning(gap: Gap) -> Text {
  "{gap.owner} and {gap.neighbor} share no fence along {gap.length} m near {gap.place.label()}, "
    + "where their plots come within {gaps.max_width} m but don't meet"
}

fn near_miss_warning(miss: NearMiss) -> Text {
  "terrain {miss.zone} misses {miss.length} m of the boundary between {miss.owner} and "
    + "{miss.neighbor} near {miss.place.label()}, where its rim comes within {terrain.max_miss} m"
}

fn stretch_report(stretch: Stretch) -> Text {
  note = if stretch.standard == stretch.required { "" } else { " ({stretch.required} is required)" }
  line("  Beside {stretch.neighbor}: {stretch.length} m of {stretch.standard}{note}")
    + line("    from {stretch.path.map(point => point.label()).join(" to ")}")
    + assigned_note(stretch)
    + unicode.format_table(stretch.jobs.map(job_row), [:left, :right, :right])
}

fn assigned_note(stretch: Stretch) -> Text {
  if stretch.assigned == 0 { return "" }
  own = if stretch.at_own_cost == 0 {
    ""
  } else {
    ", {stretch.at_own_cost} m of it at your own cost"
  }

  line("    assigned {stretch.assigned} m{own}")
}

fn job_row(job: Job) -> List<Text> {
  var row: List<Text> = ["    {job.task.name}", "{job.length} m", money(job.cost)]
  if job.ground_percent != units.ordinary_ground { row.push("on ground at {job.ground_percent}%") }
  row
}

fn money_table(rows: [(Text, Money)]) -> Text {
  unicode.format_table(rows.map(((label, amount)) => ["  {label}", money(amount)]), [:left, :right])
}

fn money(amount: Money) -> Text { amount.text().with_commas() }

// A name can't add lines of its own to a statement. Tables see to that themselves.
fn line(text: Str) -> Text { printf.replace_control_chars(text) + "\n" }
