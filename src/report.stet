// Writes the tables of stakes, areas, volumes and hauls. This is the only place where numbers are
// rounded.
import unicode
import ./earthwork { Earthwork }
import ./fraction { Fraction }
import ./plans { Balance, Plan }
import ./sections { Section, Side }
import ./soil { Terms }
import ./stakes { Outcome, Work }
import ./volumes

// Rounded areas and volumes are in meters. Exact ones are fractions, and stay in millimeters.
pub table Notation | unit: Str {
  rounded          | "m"
  exact            | "mm"
}

// The balance, the hauls and the unfit marks are left out unless there are `haul_terms` to plan by.
pub fn tables(road: [Section], notation: Notation, haul_terms: Terms? = none) -> Text {
  // The marks go with a plan, and come from the same sections.
  claim before area_table(listed, _, marks_unfit) {
    listed == road and marks_unfit == (haul_terms is not none)
  }

  claim before plans.plan(planned, _) { planned == road }

  var parts: List<Text> = [
    stake_table(road, notation),
    area_table(road, notation, marks_unfit: haul_terms is not none),
    volume_table(road, notation),
  ]
  if haul_terms is some(terms) {
    plan = plans.plan(road, terms)
    parts.append([balance_table(plan, notation), haul_table(plan, notation)])
  }

  parts.join("\n")
}

// Returns a line for each side that couldn't be staked.
pub fn misses(road: [Section]) -> List<Text> {
  claim result.is_empty() == road.all(section => section.is_staked())
  claim result.size
    == road.count(section => section.left.outcome is not :staked(_))
      + road.count(section => section.right.outcome is not :staked(_))

  var lines = List<Text>()
  for section in road {
    for side in Side.all {
      if problem(section.on(side).outcome) is some(text) {
        lines.push("station {section.distance}, {side.name}: {text}")
      }
    }
  }

  lines
}

table problem(outcome: Outcome) -> Str? {
  :staked(_)         => none
  :slope_misses(_)   => "the slope misses the surveyed ground"
  :edge_not_surveyed => "the edge is outside the surveyed ground"
}

table slope_name(work: Work) -> Str {
  :cut       => "cut"
  :fill      => "fill"
  :on_ground => "none"
}

fn stake_table(road: [Section], notation: Notation) -> Text {
  var rows: List<List<Text>> = [["station", "side", "slope", "offset", "elevation"]]
  for section in road {
    for side in Side.all { rows.push(stake_row(section, side, notation)) }
  }

  "Stakes (mm)\n" + layout(rows, [:right, :left, :left, :right, :right], notation)
}

fn stake_row(section: Section, side: Side, notation: Notation) -> List<Text> {
  measured = section.on(side)
  var row: List<Text> = ["{section.distance}", side.name]
  row.append(match measured.outcome {
    :staked(stake) => [
      slope_name(stake.work),
      figure(stake.position.offset, :length, notation),
      figure(stake.position.elevation, :length, notation),
    ]
    :slope_misses(work) => [slope_name(work), "-", "-"]
    :edge_not_surveyed => ["-", "-", "-"]
  })

  if problem(measured.outcome) is some(text) {
    row.push(text)
  } else if measured.is_ditch_left_out {
    row.push("ditch left out")
  }

  row
}

fn area_table(road: [Section], notation: Notation, marks_unfit: Bool) -> Text {
  claim before layout(written, _, _) {
    written.size == road.size + 1 and every at, section in road {
      row = written[at + 1]
      if marks_unfit and section.is_unfit {
        row.size == 4 and row[3] == "unfit"
      } else {
        row.size == 3
      }
    }
  }

  var rows: List<List<Text>> = [["station", "cut", "fill"]]
  for section in road {
    var row = amounts_row(["{section.distance}"], section.areas, :area, notation)
    if marks_unfit and section.is_unfit { row.push("unfit") }
    rows.push(row)
  }

  "Areas ({notation.unit}2)\n" + layout(rows, [:right, :right, :right], notation)
}

fn volume_table(road: [Section], notation: Notation) -> Text {
  stretches = volumes.stretches(road)
  var rows: List<List<Text>> = [["from", "to", "cut", "fill"]]
  for stretch in stretches {
    rows.push(amounts_row(["{stretch.from}", "{stretch.to}"], stretch.volumes, :volume, notation))
  }

  // If nothing was measured, a total of 0 would read as no work to do.
  unknown = stretches.count(stretch => stretch.volumes is none)
  total: Earthwork? = if unknown < stretches.size { volumes.total(stretches) } else { none }
  rows.push(amounts_row(["total", ""], total, :volume, notation) + remark(unknown, stretches.size))
  "Volumes ({notation.unit}3)\n" + layout(rows, [:right, :right, :right, :right], notation)
}

// Returns the cell that ends a total row, if it needs one.
fn remark(unknown: Int, stretches: Int) -> List<Text> {
  if stretches == 0 { return ["a volume needs two stations"] }
  if unknown == 0 { return [] }
  ["INCOMPLETE: leaves out {unknown} of {stretches.with_noun("stretch", "stretches")}"]
}

fn plan_remark(plan: Plan) -> List<Text> {
  remark(plan.balances.count(balance => balance is none), plan.balances.size)
}

// Nothing is hauled across a gap, so a miss can raise the waste and borrow as well as lower them.
fn balance_remark(plan: Plan) -> List<Text> {
  if plan.balances.all(balance => balance is none) { return plan_remark(plan) }
  plan_remark(plan).map(text => text + "; waste and borrow may be too high or too low")
}

fn balance_table(plan: Plan, notation: Notation) -> Text {
  // The total ends with the warning exactly when the road is partly measured.
  claim before layout(written, _, _) {
    total_row = written[written.size - 1]
    is_warned = total_row.size == 8
      and total_row[7].ends_with("; waste and borrow may be too high or too low")
    is_warned
      == (plan.balances.any(row => row is none) and plan.balances.any(row => row is not none))
  }

  var rows: List<List<Text>> = [["from", "to", "kept", "sent", "received", "waste", "borrow"]]
  for at, lot in plan.inventory.lots {
    rows.push(balance_row(["{lot.from}", "{lot.to}"], plan.balances[at], plan, notation))
  }

  rows.push(balance_row(["total", ""], plan.total(), plan, notation) + balance_remark(plan))
  "Balance ({notation.unit}3)\n" + layout(rows, [:right; 7], notation)
}

fn balance_row(
  take labels: List<Text>,
  balance: Balance?,
  plan: Plan,
  notation: Notation,
) -> List<Text> {
  known = balance else return labels + ["-", "-", "-", "-", "-"]
  columns = [known.kept, known.sent, known.received, known.waste, known.borrow]
  labels + columns.map(grains => figure(plan.in_mm3(grains), :volume, notation))
}

fn haul_table(plan: Plan, notation: Notation) -> Text {
  var rows: List<List<Text>> = [["dug", "placed", "distance", "volume"]]
  for haul in plan.hauls {
    rows.push([
      "{plan.inventory.lots[haul.dug].from}",
      "{plan.inventory.lots[haul.placed].from}",
      figure(plan.distance(haul), :length, notation),
      figure(plan.in_mm3(haul.volume), :volume, notation),
    ])
  }

  distance = plan.average_distance().map(average => figure(average, :length, notation))
  volume = plan.total().map(total => figure(plan.in_mm3(total.sent), :volume, notation))
  rows.push(["total", "", distance else "-", volume else "-"] + plan_remark(plan))
  "Hauls ({notation.unit}3)\n" + layout(rows, [:right; 4], notation)
}

fn amounts_row(
  take labels: List<Text>,
  amounts: Earthwork?,
  dimension: Dimension,
  notation: Notation,
) -> List<Text> {
  known = amounts else return labels + ["-", "-"]
  labels + [figure(known.cut, dimension, notation), figure(known.fill, dimension, notation)]
}

// An exact total can have thousands of digits, so padding each row to match it would take gigabytes
// on a long road.
fn layout(rows: [List<Text>], alignments: [unicode.Align], notation: Notation) -> Text {
  match notation {
    :rounded => unicode.format_table(rows, alignments)
    :exact => rows.map(row => row.join("\t") + "\n").join("")
  }
}

type Dimension = length | area | volume

fn figure(value: Fraction, dimension: Dimension, notation: Notation) -> Text {
  if notation is :exact { return "{value}" }
  match dimension {
    :length => "{value.rounded()}"
    :area => to_three_places(value.div(Fraction.whole(1_000_000)))
    :volume => to_three_places(value.div(Fraction.whole(1_000_000_000)))
  }
}

fn to_three_places(value: Fraction) -> Text {
  require value.sign() >= 0

  digits = "{value.mul(Fraction.whole(1000)).rounded()}".pad_start(4, '0')
  "{digits[..digits.size - 3]}.{digits[digits.size - 3..]}"
}
