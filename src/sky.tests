import ./clock { Time }

fn reykjavik(month: Int, day: Int) -> ClearSky {
  clear_sky(time.Date.of(2027, month, day) else panic("that's a date"), 64.15, -21.94)
}

fn moles(clear: ClearSky) -> F64 { F64(clear.sum(light => Int(light))) * 60.0 / 1e6 }

// What the sensor measures until `now`, if this percentage of the light gets through.
fn under_cloud(clear: ClearSky, now: Time, percent: Int) -> List<Light?> {
  List.filled_by(now, minute => Light.of(clear[minute] * percent / 100))
}

test "the light is centered on Reykjavík's noon, which the almanac gives" {
  (month, day, noon) = each((12, 21, 13 * 60 + 26), (2, 11, 13 * 60 + 42), (11, 3, 13 * 60 + 11))
  clear = reykjavik(month, day)
  dawn = clear.find_where(light => light > 0) else panic("the sun rises")
  dusk = clear.find_last_where(light => light > 0) else panic("the sun rises")
  expect ((dawn + dusk) / 2 - noon).abs() <= 2
}

test "a clear day's light follows the season" {
  expect 0.3 < moles(reykjavik(12, 21)) < 1.5
  expect 20.0 < moles(reykjavik(3, 20)) < 26.0
  expect 55.0 < moles(reykjavik(6, 21)) < 65.0
}

test "the polar night has no daylight to forecast" {
  svalbard = clear_sky(time.Date.of(2027, 12, 21) else panic("that's a date"), 78.2, 15.6)
  expect Daylight.estimate(svalbard, [3, 3]).forecast.all(light => light == 0)
}

test "any place and date has a sky" (date: time.Date, north: i8, east: i16) {
  _ = clear_sky(date, F64(north % 91), F64(east % 181))
}

test "the usual sky is assumed before dawn, and while the sensor is silent" {
  clear = reykjavik(2, 20)
  expect clearness(clear, List.filled(6 * 60, 40)) == usual_clearness
  expect clearness(clear, List.filled(14 * 60, none)) == usual_clearness
}

test "by early afternoon, the forecast has followed the clouds" {
  clear = reykjavik(2, 20)
  percent = each(10, 50, 100)
  expect (clearness(clear, under_cloud(clear, 13 * 60, percent)) - percent).abs() <= 5
}

test "a sky that's brighter than clear is followed up to 120%" {
  clear = reykjavik(2, 20)
  expect clearness(clear, under_cloud(clear, 13 * 60, each(150, 400))) == 120
}

test "recent clouds count for more than the morning's" {
  clear = reykjavik(2, 20)
  overcast = under_cloud(clear, 16 * 60, 10)
  expect clearness(clear, under_cloud(clear, 13 * 60 + 40, 100) + overcast[13 * 60 + 40..]) < 40
}

test "under a steady sky, the day's total doesn't grow as forecast turns into measurement" {
  clear = reykjavik(2, 20)
  daylight = Daylight.estimate(clear, under_cloud(clear, each(0..25) * 60, usual_clearness))
  total = daylight.measured.sum(light => light else 0) + daylight.forecast.sum(light => Int(light))
  expect total == clear.sum(light => light * usual_clearness / 100)
}

test "nothing is forecast after dusk, however bright the day was" {
  clear = reykjavik(2, 20)
  expect Daylight.estimate(clear, List.filled(20 * 60, 5000)).forecast.all(light => light == 0)
}
