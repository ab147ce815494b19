fn dose_of(target: Int, planned: Int) -> Dose {
  Dose { target, daylight: 200_000, lamplight: 100_000, forecast: 300_000, planned }
}

fn drawn(runs: [Run]) -> Text { runs.map(part => part.text).join("") }

expect drawn(bar(dose_of(1_000_000, 400_000), 10)) == "██▓░░░▒▒▒▒"
expect drawn(bar(dose_of(1_000_000, 200_000), 10)) == "██▓░░░▒▒××"
expect drawn(bar(dose_of(0, 0), 6)) == "██▓░░░"

test "the smallest shortfall is still shown" {
  dose = dose_of(1_000_000, 399_999)
  expect drawn(bar(dose, 10)) == "██▓░░░▒▒▒×"
  expect drawn(numbers(dose)) == "  0.3 of  1.0  short 0.1"
}

test "only light that has arrived is enough" {
  expect drawn(numbers(dose_of(300_000, 0))).ends_with("enough")
  expect drawn(numbers(dose_of(300_001, 0))).ends_with("on course")
}

test "the worst shortfall is named first" {
  doses = [dose_of(700_000, 0), dose_of(600_000, 0), dose_of(900_000, 0)]
  expect shortfalls(doses) == [(2, 0.3), (0, 0.1)]
}
