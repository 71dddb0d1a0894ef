// Writes the tables of stakes, areas, volumes and hauls. This is the only place where numbers are
// rounded.
import unicode
import ./coverage { Coverage }
import ./earthwork { Earthwork }
import ./fraction { Fraction }
import ./plans { Balance, Plan }
import ./sections { Section, Side }
import ./soil { Terms }
import ./stakes { Outcome, Work }
import ./volumes

// Rounded areas and volumes are in meters. Exact ones are fractions, and stay in millimeters.
pub table Notation | unit: Str {
  rounded          | "m"
  exact            | "mm"
}

// The balance, the hauls and the unfit marks are left out unless there are `haul_terms` to plan by.
pub fn tables(road: [Section], notation: Notation, haul_terms: Terms? = none) -> Text {
  // The marks go with a plan, and come from the same sections.
  claim before area_table(listed, _, marks_unfit) {
    listed == road and marks_unfit == (haul_terms is not none)
  }

  claim before plans.plan(planned, _) { planned == road }

  var parts: List<Text> = [
    stake_table(road, notation),
    area_table(road, notation, marks_unfit: haul_terms is not none),
    volume_table(road, notation),
  ]
  if haul_terms is some(terms) {
    plan = plans.plan(road, terms)
    parts.append([balance_table(plan, notation), haul_table(plan, notation)])
  }

  parts.join("\n")
}

// Returns a line for each side that couldn't be staked.
pub fn misses(road: [Section]) -> List<Text> {
  claim result.is_empty() == road.all(section => section.is_staked())
  claim result.size
    == road.count(section => section.left.outcome is not :staked(_))
      + road.count(section => section.right.outcome is not :staked(_))

  var lines = List<Text>()
  for section in road {
    for side in Side.all {
      if problem(section.on(side).outcome) is some(text) {
        lines.push("station {section.distance}, {side.name}: {text}")
      }
    }
  }

  lines
}

table problem(outcome: Outcome) -> Str? {
  :staked(_)         => none
  :slope_misses(_)   => "the slope misses the surveyed ground"
  :edge_not_surveyed => "the edge is outside the surveyed ground"
}

table slope_name(work: Work) -> Str {
  :cut       => "cut"
  :fill      => "fill"
  :on_ground => "none"
}

fn stake_table(road: [Section], notation: Notation) -> Text {
  var rows: List<Row> = [Row { cells: ["station", "side", "slope", "offset", "elevation"] }]
  for section in road {
    for side in Side.all { rows.push(stake_row(section, side, notation)) }
  }

  "Stakes (mm)\n" + layout(rows, [:right, :left, :left, :right, :right], notation)
}

fn stake_row(section: Section, side: Side, notation: Notation) -> Row {
  measured = section.on(side)
  var cells: List<Text> = ["{section.distance}", side.name]
  cells.append(match measured.outcome {
    :staked(stake) => [
      slope_name(stake.work),
      figure(stake.position.offset, :length, notation),
      figure(stake.position.elevation, :length, notation),
    ]
    :slope_misses(work) => [slope_name(work), "-", "-"]
    :edge_not_surveyed => ["-", "-", "-"]
  })

  ditch_remark: Str? = if measured.is_ditch_left_out { "ditch left out" } else { none }
  Row { cells, remark: problem(measured.outcome) else ditch_remark }
}

fn area_table(road: [Section], notation: Notation, marks_unfit: Bool) -> Text {
  claim before layout(written, _, _) {
    written.size == road.size + 1 and every at, section in road {
      Row { cells, remark } = written[at + 1]
      cells.size == 3
        and if marks_unfit and section.is_unfit { remark == "unfit" } else { remark is none }
    }
  }

  var rows: List<Row> = [Row { cells: ["station", "cut", "fill"] }]
  for section in road {
    var row = amounts_row(["{section.distance}"], section.areas.map(cut_and_fill), :area, notation)
    if marks_unfit and section.is_unfit { row.remark = "unfit" }
    rows.push(row)
  }

  "Areas ({notation.unit}2)\n" + layout(rows, [:right; 3], notation)
}

fn volume_table(road: [Section], notation: Notation) -> Text {
  stretches = volumes.stretches(road)
  var rows: List<Row> = [Row { cells: ["from", "to", "cut", "fill"] }]
  for stretch in stretches {
    amounts = stretch.volumes.map(cut_and_fill)
    rows.push(amounts_row(["{stretch.from}", "{stretch.to}"], amounts, :volume, notation))
  }

  covered = Coverage.of(stretches.map(stretch => stretch.volumes))
  total = if covered.has_total() { some(cut_and_fill(volumes.total(stretches))) } else { none }
  rows.push(amounts_row(["total", ""], total, :volume, notation, covered.remark()))
  "Volumes ({notation.unit}3)\n" + layout(rows, [:right; 4], notation)
}

fn balance_table(plan: Plan, notation: Notation) -> Text {
  // The total ends with the warning exactly when the road is partly measured.
  claim before layout(written, _, _) {
    Row { cells, remark } = written[written.size - 1]
    is_warned =
      remark is some(text) and text.ends_with("; waste and borrow may be too high or too low")
    is_partly_measured =
      plan.balances.any(row => row is none) and plan.balances.any(row => row is not none)
    cells.size == 7 and is_warned == is_partly_measured
  }

  var rows: List<Row> = [
    Row { cells: ["from", "to", "kept", "sent", "received", "waste", "borrow"] },
  ]
  for at, lot in plan.inventory.lots {
    amounts = plan.balances[at].map(balance => balance_columns(balance, plan))
    rows.push(amounts_row(["{lot.from}", "{lot.to}"], amounts, :volume, notation))
  }

  covered = Coverage.of(plan.balances)
  total = if covered.has_total() { some(balance_columns(plan.total(), plan)) } else { none }

  // Nothing is hauled across a gap, so a miss can raise the waste and borrow as well as lower them.
  var remark = covered.remark()
  if covered.has_total() and edit remark is some(text) {
    text.add("; waste and borrow may be too high or too low")
  }

  rows.push(amounts_row(["total", ""], total, :volume, notation, remark))
  "Balance ({notation.unit}3)\n" + layout(rows, [:right; 7], notation)
}

fn haul_table(plan: Plan, notation: Notation) -> Text {
  var rows: List<Row> = [Row { cells: ["dug", "placed", "distance", "volume"] }]
  for haul in plan.hauls {
    cells: List<Text> = [
      "{plan.inventory.lots[haul.dug].from}",
      "{plan.inventory.lots[haul.placed].from}",
      figure(plan.distance(haul), :length, notation),
      figure(plan.in_mm3(haul.volume), :volume, notation),
    ]
    rows.push(Row { cells })
  }

  covered = Coverage.of(plan.balances)
  distance = plan.average_distance().map(average => figure(average, :length, notation)) else "-"
  total = if covered.has_total() { some([plan.in_mm3(plan.total().sent)]) } else { none }
  rows.push(amounts_row(["total", "", distance], total, :volume, notation, covered.remark()))
  "Hauls ({notation.unit}3)\n" + layout(rows, [:right; 4], notation)
}

fn cut_and_fill(amounts: Earthwork) -> [Fraction; 2] { [amounts.cut, amounts.fill] }

fn balance_columns(balance: Balance, plan: Plan) -> [Fraction; 5] {
  [
    plan.in_mm3(balance.kept),
    plan.in_mm3(balance.sent),
    plan.in_mm3(balance.received),
    plan.in_mm3(balance.waste),
    plan.in_mm3(balance.borrow),
  ]
}

// After its labels, the row has a figure for each amount, or as many dashes if they're unknown.
fn amounts_row<n>(
  take labels: List<Text>,
  amounts: [Fraction; n]?,
  dimension: Dimension,
  notation: Notation,
  take remark: Text? = none,
) -> Row {
  known = amounts else return Row { cells: labels + List<Text>.filled(n, "-"), remark }
  Row { cells: labels + known.map(amount => figure(amount, dimension, notation)), remark }
}

// A row has a cell for each column. Its remark is printed as one more cell, beyond the last column.
data Row { cells: List<Text>, remark: Text? = none }

fn Row.printed_cells(take self) -> List<Text> {
  claim result == old @cells + if old @remark is some(text) { [text] } else { [] }

  Row { cells, remark } = take self
  if take remark is some(text) { cells + [text] } else { cells }
}

// An exact total can have thousands of digits, so padding each row to match it would take gigabytes
// on a long road.
fn layout(take rows: List<Row>, alignments: [unicode.Align], notation: Notation) -> Text {
  var printed = List<List<Text>>()
  for row in take rows { printed.push(row.printed_cells()) }
  match notation {
    :rounded => unicode.format_table(printed, alignments)
    :exact => printed.map(cells => cells.join("\t") + "\n").join("")
  }
}

type Dimension = length | area | volume

fn figure(value: Fraction, dimension: Dimension, notation: Notation) -> Text {
  if notation is :exact { return "{value}" }
  match dimension {
    :length => "{value.rounded()}"
    :area => to_three_places(value.div(Fraction.whole(1_000_000)))
    :volume => to_three_places(value.div(Fraction.whole(1_000_000_000)))
  }
}

fn to_three_places(value: Fraction) -> Text {
  require value.sign() >= 0

  digits = "{value.mul(Fraction.whole(1000)).rounded()}".pad_start(4, '0')
  "{digits[..digits.size - 3]}.{digits[digits.size - 3..]}"
}
