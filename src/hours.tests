import ./greenhouse { Greenhouse }

const flat: [Price; 24] = [10; 24]

fn open_for(lamp: Size, now: Time) -> List<Minute> {
  house = Greenhouse.example()
  open_minutes(house.lamps[lamp], house.beds, now)
}

fn between(from: Minute, to: Time) -> List<Minute> { List.filled_by(to - from, i => from + i) }

test "a lamp keeps the dark hours of its own bed, and of those that it spills on" {
  // The tomatoes are dark from 22:00 to 03:00, the basil until 04:00 and the lettuce until 05:00.
  expect open_for(0, 0) == between(4 * 60, 22 * 60)
  expect open_for(1, 0) == between(5 * 60, 22 * 60)
  expect open_for(2, 0) == between(5 * 60, 23 * 60)
}

test "minutes that have passed aren't open" {
  expect open_for(0, 21 * 60 + 58) == [1318, 1319]
  expect open_for(0, minutes_in_day).is_empty()
}

const evening = between(21 * 60, 1440)

test "the cheapest minutes come first, and the latest of those, apart from the last three hours" {
  var prices = flat
  prices[1] = 5
  expect by_preference([0, 1, 60, 61, 120] + evening, prices, :unused)
    == [61, 60, 120, 1, 0] + evening
}

test "a burning lamp carries on, but not across a gap or a change of price" {
  expect by_preference([11, 12, 20, 21] + evening, flat, :burning(11)) == [11, 12, 21, 20] + evening

  var prices = flat
  prices[0] = 5
  expect by_preference([60, 61, 62] + evening, prices, :burning(60)) == [62, 61, 60] + evening
}

test "in its last hours, a lamp that has gone off rests for half an hour, unless that's dearer" {
  // It went off at 21:30, and now it's 21:58.
  open = between(1318, 1322)
  expect by_preference(open, flat, :off(1290)) == [1320, 1321, 1319, 1318]

  var prices = flat
  prices[21] = 5
  expect by_preference(open, prices, :off(1290)) == [1319, 1318, 1320, 1321]
}

test "a burning lamp plans to rest before cheaper minutes, but runs on into dearer ones" {
  // It burned at 21:57, and the price changes at 22:00.
  var prices = flat
  prices[22] = 5
  expect by_preference(between(1318, 1322), prices, :burning(1318)) == [1321, 1320, 1318, 1319]
  prices[22] = 20
  expect by_preference(between(1318, 1322), prices, :burning(1318)) == [1318, 1319, 1320, 1321]
}

test "a lamp that has only just gone off rests at once, unless it's to burn before its last hours" {
  var prices = flat
  prices[22] = 20
  expect by_preference(between(1318, 1322), prices, :off(1318)) == [1319, 1318, 1320, 1321]
  expect by_preference([1259] + evening, flat, :off(1259)) == [1259] + evening
}

test "a burning lamp that has to stop for the dark hours rests afterward" {
  expect by_preference(between(1318, 1322), flat, :burning(1290)) == [1320, 1321, 1319, 1318]
}
