// These tests follow faint spill from the greenhouse to the schedule, the cost and the warning.
import ./greenhouse
import ./panel { Panel }
import ./samples { at, basil_and_cress, down, indoor, midwinter }
import ./screens { screen_of }

// Basil has no dark hours, and its lamp spills on Cress.
fn basil_and(take cress: greenhouse.Bed, spill: greenhouse.Light) -> Panel {
  Panel.new(basil_and_cress(indoor("Basil", 3.6), cress, spill_of_a: spill), at(midwinter, 0))
}

fn minutes_of(panel: Panel) -> List<Size> { panel.outlook.schedule.map(burn => burn.minutes.size) }

test "a bed that will fall short anyway gets a neighbor's lamp only if the spill isn't faint" {
  (spill, minutes, price, short) =
    each((1, 300, 170, "11.4"), (19, 300, 170, "11.1"), (20, 1440, 360, "9.7"))
  var panel = basil_and(indoor("Cress", 20), spill)
  shown = screen_of(edit panel)
  expect minutes_of(panel) == [minutes, 1440] and shown.contains(", {price} kr to come")
  expect shown.contains("short {short}") and shown.contains("fall short: Cress by {short} mol")
}

test "faint spill is bought for just as long as it would bring a bed to its target" {
  var panel = basil_and(indoor("Cress", 8.7), 1)
  within_reach = screen_of(edit panel)
  expect minutes_of(panel) == [1000, 1440] and within_reach.contains(", 287 kr to come")
  expect within_reach.contains("Every bed will reach its target.")

  raised = screen_of(edit panel, "{down}+")
  expect minutes_of(panel) == [300, 1440] and raised.contains(", 170 kr to come")
  expect raised.contains("of  9.2  short 0.6") and raised.contains("Cress by 0.6 mol")
}

test "a bed's dark hours bind a lamp whose spill on it is faint" {
  var panel = basil_and(indoor("Cress", 20, ["12:00-00:00"]), 1)
  shown = screen_of(edit panel)
  expect minutes_of(panel) == [300, 720] and shown.contains(", 110 kr to come")
  expect panel.outlook.schedule[0].minutes.all(minute => minute < 12 * 60)
  expect shown.contains("short 15.7")
}

test "a neighbor's spill makes up for a lamp that's out, unless it's faint and in vain" {
  (spill, minutes, price, warning) =
    each((50, 1200, 100, "Every bed will reach its target."), (9, 300, 25, "Basil by 3.5 mol"))
  house = basil_and_cress(indoor("Basil", 3.6), spill_of_b: spill)
  var panel = Panel.new(house, at(midwinter, 0))
  if spill == 50 { expect minutes_of(panel) == [225, 300] }

  shown = screen_of(edit panel, "lo")
  expect minutes_of(panel) == [0, minutes]
  expect shown.contains(", {price} kr to come") and shown.contains(warning)
}
