import ./clock { Span }
import ./samples { Sketch, at, bed, house_of, lamp, midwinter }

// Both lamps burn whenever they may, which for A is until 05:00.
fn panel_at(minute: Int) -> Panel {
  beds = [bed("Basil", 400, [Span { from: 5 * 60, to: 0 }]), bed("Cress", 400)]
  lamps = [lamp("A", 1000, [200, 0]), lamp(`B "new"`, 500, [0, 100])]
  Panel.new(house_of(beds, lamps), at(midwinter, minute))
}

fn file_at(panel: Panel, now: Moment) -> Text {
  Orders.of(panel, now).file(panel.house.lamps).utf8_lossy().trim()
}

test "an order runs to the end of the next minute, or of the stint, or of the day" {
  (minute, expected) = each(
    (0, `{"A":"2026-12-21T00:02:00Z","B \"new\"":"2026-12-21T00:02:00Z"}`),
    (299, `{"A":"2026-12-21T05:00:00Z","B \"new\"":"2026-12-21T05:01:00Z"}`),
    (300, `{"B \"new\"":"2026-12-21T05:02:00Z"}`),
    (1439, `{"B \"new\"":"2026-12-22T00:00:00Z"}`),
  )
  expect file_at(panel_at(minute), at(midwinter, minute) + each(0s, 1m - 1us))
    == `{"on_until":` + expected + "}"
}

test "no lamp is named while the clock is behind, or on another date" {
  expect file_at(panel_at(60), at(midwinter, 60) + each(-1us, 24h, -24h)) == `{"on_until":{}}`
}

// This reads the file as a relay would, and looks at each minute that it leaves a lamp on in.
test "a relay that follows the file keeps the dark, and stops within two minutes" (
  sketch: Sketch,
  is_out: [Bool; 3],
  offset: i8,
) {
  house = sketch.house()
  edge = house.beds.filter_map(each_bed => each_bed.dark.first()?.from).first() else 0
  now = at(midwinter, edge) + 1s * Int(offset)
  var panel = Panel.new(house, now)
  for index, each_lamp in house.lamps {
    if is_out[index] { panel.toggle_service(each_lamp.name) }
  }

  file = json.parse(file_at(panel, now))
  for index, burn in panel.outlook.schedule {
    stamp = file.at("on_until").at(burn.lamp.name).opt_text()
    expect (stamp is not none) == burn.minutes.has(minute_of(now))
    until = time.parse(stamp else continue) else panic("that's a time")
    expect now < until <= now + 2m and not is_out[index]
    for minute in [minute_of(now), minute_of(until - 1us)] {
      expect [0, 1, 2].all(on => burn.lamp.light[on] == 0 or not house.beds[on].is_dark(minute))
    }
  }
}

test "an ordered minute is credited once it has ended, and on its own day alone" {
  (passed, expected) = each((1m - 1us, 0), (1m, 1), (2m, 2), (30h, 2), (-30h, 0))
  var panel = panel_at(60), next_day = panel_at(1440 + 60)
  orders = Orders.of(panel, at(midwinter, 60))
  for _ in 0..2 { orders.credit(edit panel, at(midwinter, 60) + passed) }
  expect panel.day.burned.all(burn => burn.minutes.size == expected)

  orders.credit(edit next_day, at(midwinter, 60) + passed)
  expect next_day.day.burned.all(burn => burn.minutes.is_empty())
}

test "a minute that ends during a save counts only for a lamp that was on already" {
  var panel = panel_at(60)
  now = at(midwinter, 60)
  wanted = Orders.of(panel, now)
  panel.toggle_service("A")
  before = Orders.of(panel, now)
  expect wanted.taking_over_from(before, now + 59s) == wanted
  expect wanted.taking_over_from(before, now + 1m).by_lamp == [[61], [60, 61]]
  expect wanted.taking_over_from(before, none).by_lamp == [[], [60, 61]]
  expect wanted.taking_over_from(Orders.all_off(now), now + 2m).by_lamp == [[], []]
}
