import ./clock { Span }
import ./samples { at, house_of, midwinter }

fn drawn(runs: [Run]) -> Text { runs.map(part => part.text).join("") }

test "a bed's row shows its lamp, a neighbor's spill and its dark hours" {
  beds = [samples.bed("a", 50), samples.bed("b", 0, [Span { from: 22 * 60, to: 4 * 60 }])]
  var panel = Panel.new(house_of(beds, [samples.lamp("A", 100, [100, 10])]), at(midwinter, 0))
  for minute in 1..=6 * 60 { panel.move_to(at(midwinter, minute)) }
  expect drawn(bed(panel, 0, 1)) == "····▓▓▒▒▒▒▒▒▒▒▒▒▒▒▒▒▒▒··"
  expect drawn(bed(panel, 1, 1)) == "━━━━~~~~~~~~~~~~~~~~~~━━"
}

test "a chart stacks its rows" {
  rows = chart([0, 1, 50, 75, 100].map(value => (value, sun)), 100, 2)
  expect rows.map(row => drawn(row)) == ["   ▄█", " ▁███"]
}

expect drawn(hours(2 * 60, 1)) == "00▼03 06 09 12 15 18 21 "
expect drawn(hours(4 * 60, 1)) == "00  ▼ 06 09 12 15 18 21 "

test "the hours always fill the chart's width" (now: Minute, scale: Scale) {
  expect drawn(hours(now, scale)).char_count() == 24 * scale
}
