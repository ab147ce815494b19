import ./greenhouse { Greenhouse }
import ./samples { bed, down, house_of, up }
import ./screens { screen }

fn dose_of(target: Int, planned: Int) -> Dose {
  Dose { target, daylight: 200_000, lamplight: 100_000, forecast: 300_000, planned }
}

fn drawn(runs: [Run]) -> Text { runs.map(part => part.text).join("") }

expect drawn(bar(dose_of(1_000_000, 400_000), 10)) == "██▓░░░▒▒▒▒"
expect drawn(bar(dose_of(1_000_000, 200_000), 10)) == "██▓░░░▒▒××"
expect drawn(bar(dose_of(0, 0), 6)) == "██▓░░░"

test "the smallest shortfall is still shown" {
  dose = dose_of(1_000_000, 399_999)
  expect drawn(bar(dose, 10)) == "██▓░░░▒▒▒×"
  expect drawn(numbers(dose)) == "  0.3 of  1.0  short 0.1"
}

test "only light that has arrived is enough" {
  expect drawn(numbers(dose_of(300_000, 0))).ends_with("enough")
  expect drawn(numbers(dose_of(300_001, 0))).ends_with("on course")
}

test "the worst shortfall is named first" {
  doses = [dose_of(700_000, 0), dose_of(600_000, 0), dose_of(900_000, 0)]
  expect shortfalls(doses) == [(2, 0.3), (0, 0.1)]
}

test "a bed that's out of reach is named from the first minute of the day" {
  // Their lamp gives 7.34 of the 12.5 in its twelve hours, and the sky less than 0.2.
  expect screen(Greenhouse.example(), 0)
    .contains("1 bed will fall short: Strawberries by 5.0 mol/m²")
}

test "a shortfall appears with the key that causes it, and goes with the one that mends it" {
  house = house_of([bed("Mint", 0), bed("Dill", 0)], [])
  expect screen(house, 1200).contains("Every bed will reach its target.")
  expect screen(house, 1200, "{down}{down}+").contains("fall short: Dill by 0.5")
  expect screen(house, 1200, "{down}{up}{up}+").contains("fall short: Mint by 0.5")
  expect screen(house, 1200, "+-").contains("Every bed will reach its target.")
}

test "the warning names just the short beds, each with its own amount, on both pages" {
  house = house_of([bed("Mint", 1), bed("Sage", 0), bed("Dill", 2.5), bed("Kale", 1)], [])
  warnings = screen(house, 1200, each("", "s")).lines().filter(line => line.contains("▲"))
  expect warnings == [" ▲ 3 beds will fall short: Dill by 2.5, Mint by 1.0, Kale by 1.0 mol/m²"]
}
