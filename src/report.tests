import ./drawing
import ./samples { assigned, at_own_cost, row_of_three, statements, two_fields }
import ./sketches { Sketch }
import ./village { Agreement }
import ./terrain

// A line that ends with an amount, or has one before its note about the ground.
data Row { label: Text, cents: Int }

fn rows_of(report: Str) -> List<Row> {
  report.lines().filter_map(line => {
    (label, last) = line.cut_text("  on ground at").0.trim_end().cut_last(' ')
    amount = try last
    if not amount.has('.') { return none }
    Row { label: label.trim_end(), cents: try amount.replace(",", "").replace(".", "").to_int() }
  })
}

fn position_of(label: Str, rows: [Row]) -> Size {
  rows.find_where(row => row.label == label) else panic("the report has no {label}")
}

fn sum_of(rows: [Row]) -> Int { rows.sum(row => row.cents) }

test "the lines of a printed statement add up to its totals" (sketch: Sketch) {
  for statement in statements(sketch.village(:upright)) {
    rows = rows_of(owner_report(statement))
    work = position_of("  Work on your stretches", rows)
    total = position_of("  Your contribution, made up of", rows)
    expect sum_of(rows[..work]) == rows[work].cents == statement.work.units
    expect sum_of(rows[work..total]) == rows[total].cents == statement.contribution.units
    expect sum_of(rows[total + 1..]) == rows[total].cents

    for neighbor, payment in statement.balancing {
      label = if payment > 0 { "  You pay {neighbor}" } else { "  {neighbor} pays you" }
      expect payment == 0 or rows[position_of(label, rows)].cents == payment.units
    }
  }
}

test "the village's printed totals add up" (sketch: Sketch) {
  settled = settlement.settle(sketch.village(:upright))
  rows = rows_of(village_report(settled))
  totals = rows[position_of("  Cost of all the work", rows)..]
  expect totals[0].cents == settled.cost.units == sum_of(totals[1..3])
  expect totals[2].cents == settled.granted.units == sum_of(totals[3..])
}

test "an owner with no stretch is told so, and easy ground is noted as hard ground is" {
  var village = row_of_three()
  village.rules.agreements = [Agreement { owner: "Ann", neighbor: "Bob", percent: 0 }]
  village.terrain = [terrain.Zone { outline: drawing.rectangle(90, 0, 110, 100), cost_percent: 80 }]
  reports = statements(village).map(owner_report)
  expect reports[0].starts_with("Ann\n  No stretch to keep up.\n")
  expect reports[2].contains("build  50.00 m  400.00  on ground at 80%\n")
}

test "what's assigned is noted under a stretch's path" {
  reports = statements(two_fields([assigned("Ann", 70, 100)])).map(owner_report)
  expect reports[0].contains("(50.00, 100.00)\n    assigned 30.00 m\n    build  50.00 m  500.00\n")
  expect not reports[1].contains("assigned")

  own = statements(two_fields([at_own_cost("Ann", 0, 30)]))[0]
  expect owner_report(own).lines()[2..6] == [
    "    from (50.00, 0.00) to (50.00, 65.00)",
    "    assigned 30.00 m, 30.00 m of it at your own cost",
    "    build  30.00 m  300.00",
    "    build  35.00 m  350.00",
  ]
}
