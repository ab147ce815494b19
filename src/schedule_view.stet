// Lists the rest of today's schedule to the minute.
import extra/term_ui as ui
import ./burn { Burn, cost }
import ./clock { Minute }
import ./countdown { Stint, stints }
import ./panel { Panel }
import ./styles { lamp, muted, plain }

pub fn show(panel: Panel, now: Moment) {
  all = stints(panel.outlook.schedule)
  if all.is_empty() {
    return ui.text("No lamp is scheduled for the rest of today.", style: muted)
  }

  ui.label(line("When", "Minutes", "Cost in kr", "Lamp"), style: muted)
  ui.scroll_list("stints", all.size, index => {
    stint = all[index]
    is_on = stint.span.from <= panel.day.minute_at(now) < stint.span.to
    ui.label(describe(stint, panel), style: if is_on { lamp } else { plain })
  })
}

fn describe(stint: Stint, panel: Panel) -> Text {
  minutes = List.filled_by(stint.span.to - stint.span.from, at => Minute(stint.span.from + at))
  price = cost([Burn { lamp: stint.lamp, minutes }], panel.house.prices)
  bed = panel.house.beds[stint.lamp.over]
  line("{stint.span}", "{minutes.size}", "{price}", "{stint.lamp.name}, over {bed.name}")
}

fn line(when: Str, minutes: Str, price: Str, name: Str) -> Text {
  "{when.pad_end(11)}  {minutes.pad_start(7)}  {price.pad_start(10)}  {name}"
}
