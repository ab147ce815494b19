import ./burn { cost }
import ./greenhouse { Greenhouse }

const february = time.Date { year: 2027, month: 2, day: 20 }

// The example's panel at the end of a day of this weather.
fn day_of(weather: Weather, seed: Int) -> Panel {
  var demo = Demo { ..Demo.new(february, seed), weather }
  var panel = Panel.new(Greenhouse.example(), demo.now)
  demo.run_for(edit panel, (24h - 1m) / demo.speed())
  panel
}

test "time passes at the chosen speed, unless it's paused" {
  var demo = Demo.new(february, 1)
  var panel = Panel.new(Greenhouse.example(), demo.now)
  for _ in 0..10 { demo.run_for(edit panel, 100ms) }
  expect panel.day.now == 5

  demo.toggle_pause()
  demo.run_for(edit panel, 1s)
  expect panel.day.now == 5
}

test "an overcast day costs more than a clear one" {
  clear = day_of(:clear, 1)
  overcast = day_of(:overcast, 1)
  prices = clear.house.prices
  expect cost(overcast.day.burned, prices) > cost(clear.day.burned, prices)
  expect clear.outlook.doses.all(dose => dose.shortfall() == 0)
}

test "through a whole day, no lamp burns in a bed's dark hours, or blinks" {
  panel = day_of(each(Weather.all), each(1, 2, 3))
  for burn in panel.day.burned {
    for at, bed in panel.house.beds {
      expect burn.lamp.light[at] == 0 or not burn.minutes.any(minute => bed.is_dark(minute))
    }

    starts = burn.minutes.count(minute => not burn.minutes.any(other => other + 1 == minute))
    expect starts <= 6
  }
}

test "a lamp doesn't blink while a spring evening's forecast sinks" {
  var demo = Demo.new(time.Date { year: 2027, month: 3, day: 25 }, 3)
  var panel = Panel.new(Greenhouse.example(), demo.now)
  demo.run_for(edit panel, 19h / demo.speed())
  east = panel.day.burned[3]
  expect clock.spans_of(east.minutes).size <= 10
}

test "in any season, no lamp is switched on more than three times in an hour" {
  (month, day) = each((1, 20), (3, 10), (3, 25), (4, 10), (10, 1))
  var demo = Demo.new(time.Date.of(2027, month, day) else panic("that's a date"), each(6, 7, 10))
  var panel = Panel.new(Greenhouse.example(), demo.now)
  demo.run_for(edit panel, (24h - 1m) / demo.speed())
  for burn in panel.day.burned {
    starts = clock.spans_of(burn.minutes).map(span => span.from)
    for start in starts {
      expect starts.count(other => start <= other < start + 60) <= 3
    }
  }
}

test "a demo that runs off the end of the calendar doesn't hang" {
  var demo = Demo.new(time.Date { year: 9999, month: 12, day: 31 }, 1)
  var panel = Panel.new(Greenhouse.example(), demo.now)
  demo.run_for(edit panel, 25h / demo.speed())
  expect panel.day.now == 1439
}
