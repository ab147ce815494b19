import ./greenhouse { Greenhouse }
import ./samples { bed, down, house_of, lamp }
import ./screens { screen }

test "a greenhouse at the limits of every number can be drawn" {
  lamps = List.filled_by(70, index => greenhouse.Lamp {
    ..lamp("L{index}", 1_000_000, [1, 5000]),
    over: 0,
  })

  house = house_of([bed("Dim", 432), bed("Bright", 432)], lamps, [1_000_000; 24])

  // That's 70 MW for 24 hours, at a million kr for each kWh.
  expect screen(house, 0, each("", "+", "s"), (120, 24)).contains("1680000000000 kr to come")
}

test "a screen of any size can be drawn" (columns: u8, rows: u8, minute: clock.Minute) {
  _ = screen(
    Greenhouse.example(),
    minute,
    each(down, "s", "l{down}o", "lb"),
    (Int(columns), Int(rows)),
  )
}
