// Shows each bed's dose, and which beds will fall short.
import extra/term_ui as ui
import extra/tui { Run }
import ./greenhouse { Moles }
import ./outlook { Dose, micromoles_in_tenth, total }
import ./panel { Panel }
import ./styles { alarm, good, lamp, muted, run, sun }

const min_numbers_width = 26

pub fn moles(dose: Int) -> Moles { Moles.units(dose / micromoles_in_tenth) }

// A shortfall is rounded up, so that a small one can't be shown as nothing.
fn shown_shortfall(dose: Dose) -> Moles {
  claim 0 <= result.units * 100_000 - max(dose.target - total(dose), 0) < 100_000

  Moles.units(dose.shortfall().ceil_div(micromoles_in_tenth))
}

// The bed is short, and `amount` is the least that can be shown which would make that up.
spec fn is_short_by(dose: Dose, amount: Moles) -> Bool {
  total(dose) < dose.target and 0 <= total(dose) + amount.units * 100_000 - dose.target < 100_000
}

// The beds that will fall short and by how much, the worst first.
fn shortfalls(doses: [Dose]) -> List<(Size, Moles)> {
  // It lists each bed that's short, once, and nothing else.
  claim every bed, dose in doses {
    total(dose) >= dose.target or any entry in result { entry.0 == bed }
  }

  claim result.all_distinct(entry => entry.0)
  claim every entry in result {
    entry.0 < doses.size and is_short_by(doses[entry.0], entry.1)
  }

  claim every at in 1..result.size { result[at - 1].1.units >= result[at].1.units }

  var short = List<(Size, Moles)>()
  for bed, dose in doses {
    if dose.shortfall() > 0 { short.push((bed, shown_shortfall(dose))) }
  }

  short.sort_by(((_, amount)) => -amount.units)
  short
}

// This stays in sight whichever beds or page the rest of the screen shows.
pub fn warning(panel: Panel) {
  short = shortfalls(panel.outlook.doses)
  if short.is_empty() {
    return ui.label("Every bed will reach its target.", style: good)
  }

  named = short.map(((bed, amount)) => "{panel.house.beds[bed].name} by {amount}").join(", ")
  ui.column(height: :at_most(2), () => {
    ui.text("▲ {short.size.with_noun("bed", "beds")} will fall short: {named} mol/m²", style: alarm)
  })
}

// The bar is as long as the target, unless the bed will get more than that.
pub fn bar(dose: Dose, width: Size) -> List<Run> {
  whole = max(max(dose.target, dose.expected()), 1)
  parts = [
    (dose.daylight, "█", sun),
    (dose.lamplight, "▓", lamp),
    (dose.forecast, "░", sun),
    (dose.planned, "▒", lamp),
  ]

  // The light is rounded down, so any shortfall has at least one cell.
  var runs = List<Run>(), light = 0, filled = 0
  for (amount, mark, style) in parts {
    light += amount
    cells = light * width / whole - filled
    runs.push(run(mark.repeat(cells), style))
    filled += cells
  }

  runs + [run((if dose.shortfall() > 0 { "×" } else { " " }).repeat(width - filled), alarm)]
}

pub fn numbers(dose: Dose) -> List<Run> {
  verdict = if dose.shortfall() > 0 {
    run("short {shown_shortfall(dose)}", alarm)
  } else if dose.received() >= dose.target {
    run("enough", good)
  } else {
    run("on course", muted)
  }

  [
    run(
      "{moles(dose.received()).text().pad_start(5)} of {moles(dose.target).text().pad_start(4)}  "
    ),
    verdict,
  ]
}

// The columns that the numbers after the bars take. The bars give way to large numbers.
pub fn numbers_width(doses: [Dose]) -> Size {
  max(doses.map(dose => tui.row_width(numbers(dose))).max() else 0, min_numbers_width)
}

// The parts of one bed's dose, which are also the key to the bars. They close up if they must.
pub fn details(panel: Panel, bed: Size, columns: Size) {
  spaced = labeled_parts(panel, bed, "  ")
  runs = if tui.row_width(spaced) <= columns { spaced } else { labeled_parts(panel, bed, " ") }
  ui.styled_text(runs, wraps: false)
}

fn labeled_parts(panel: Panel, bed: Size, gap: Str) -> List<Run> {
  dose = panel.outlook.doses[bed]
  [
    run("█ ", sun),
    run("daylight {moles(dose.daylight)}{gap}"),
    run("▓ ", lamp),
    run("lamps {moles(dose.lamplight)}{gap}"),
    run("░ ", sun),
    run("forecast {moles(dose.forecast)}{gap}"),
    run("▒ ", lamp),
    run("planned {moles(dose.planned)}{gap}"),
    if panel.yesterday is some(doses) { yesterday(doses[bed]) } else { run("mol/m²", muted) },
  ]
}

fn yesterday(dose: Dose) -> Run {
  run("yesterday {moles(dose.received())}", if dose.shortfall() > 0 { alarm } else { muted })
}
