import ./greenhouse { Greenhouse }
import ./samples { one_hour_of_lamp }
import ./screens { screen }

test "s lists the schedule, and the shortfall stays in sight" {
  expect screen(one_hour_of_lamp(), 20 * 60, "s")
    .contains("22:00-23:00       60        5.00  North, over Mint")
  expect screen(one_hour_of_lamp(), 20 * 60, "--s").contains("No lamp is scheduled")
  expect screen(Greenhouse.example(), 0, "s").contains("will fall short: Strawberries")
  expect screen(Greenhouse.example(), 0, "ss") == screen(Greenhouse.example(), 0)
}
