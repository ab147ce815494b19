import ./samples { at, lamp, midwinter }

fn two_lamps() -> List<Stint> {
  stints([
    Burn { lamp: lamp("A", 1, [1]), minutes: [31, 10, 11, 30] },
    Burn { lamp: lamp("B", 1, [1]), minutes: [11, 12, 13] },
  ])
}

test "stints are listed by their starts, and lamps that start together keep their order" {
  listed = stints([
    Burn { lamp: lamp("A", 1, [1]), minutes: [1439, 7, 5] },
    Burn { lamp: lamp("Off", 1, [1]), minutes: [] },
    Burn { lamp: lamp("B", 1, [1]), minutes: [6, 5, 0] },
  ])
  expect listed.map(stint => "{stint.lamp.name} {stint.span}")
    == ["B 00:00-00:01", "A 00:05-00:06", "B 00:05-00:07", "A 00:07-00:08", "A 23:59-24:00"]
}

test "the next lamp to start may be any of them" {
  expect next_to_start(two_lamps(), 9)
    == Stint { lamp: lamp("A", 1, [1]), span: Span { from: 10, to: 12 } }
  expect next_to_start(two_lamps(), 10)?.lamp.name == "B"
  expect next_to_start(two_lamps(), 11)?.span == Span { from: 30, to: 32 }
  expect next_to_start(two_lamps(), 30) is none
}

test "a tie goes to the lamp that's listed first, whichever went on first" {
  planned: List<List<Minute>> = [[12], [11], [10, 11], [13]]
  burns = planned.map(minutes => Burn { lamp: lamp("A", 1, [1]), minutes })
  expect next_switch(burns, 9) == Switch { lamp: 2, at: 10, goes_off: false, others: 0 }
  expect next_switch(burns, 11) == Switch { lamp: 1, at: 12, goes_off: true, others: 2 }
  expect next_switch(burns, 13) == Switch { lamp: 3, at: 14, goes_off: true, others: 0 }
  expect next_switch(burns, 14) is none
}

expect time_left(at(midwinter, 0), midwinter, 1440) == "24:00:00"
expect time_left(at(midwinter, 0) + 51s, midwinter, 126) == "2:05:09"
expect time_left(at(midwinter, 10) - 1ms, midwinter, 10) == "0:00:01"
expect time_left(at(midwinter, 0) - 100h + 1s, midwinter, 0) == "99:59:59"
expect time_left(at(midwinter, 0) - 100h, midwinter, 0) is none

test "the time left is rounded up to the second" (now: Minute, wait: Minute, early: u32) {
  until = min(now + 1 + wait, 1440)
  micros = Int(early) % 60_000_000
  text = time_left(at(midwinter, now) + 1us * micros, midwinter, until) else panic("it fits")
  [hours, minutes, seconds] = text.split(':').map(part => part.to_int() else panic("it's a number"))
    else panic("it has three parts")
  expect minutes < 60 and seconds < 60 and text.size == "{hours}:00:00".size
  expect 3600 * hours + 60 * minutes + seconds == 60 * (until - now) - micros / 1_000_000
}
