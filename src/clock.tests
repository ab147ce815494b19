test "a span that runs through midnight covers both ends of the day" {
  night = Span { from: 22 * 60, to: 6 * 60 }
  expect night.covers(each(22 * 60, 1439, 0, 6 * 60 - 1))
  expect not night.covers(each(6 * 60, 22 * 60 - 1))
}

test "a span reads back from its text" (span: Span) { expect Span.read("{span}") == span }

test "every time of day is written as a clock shows it, and is read as that time" {
  for hour in 0..24 {
    for minute in 0..60 {
      shown = "{hour / 10}{hour % 10}:{minute / 10}{minute % 10}"
      expect time_text(Time(60 * hour + minute)) == shown and read_time(shown) == 60 * hour + minute
    }
  }
}

expect Span.read("22:00-06:30") == Span { from: 1320, to: 390 }
expect Span.read("00:00-24:00") == Span { from: 0, to: 1440 }

test "an empty or malformed span is refused" {
  text = each("", "22:00", "06:00-06:00", "24:00-06:00", "22:60-06:00", "22:00-24:01", "6:00-7:00")
  expect Span.read(text) is none
}

expect spans_of([1439, 1, 0, 1, 3]).map(span => "{span}").join(" ")
  == "00:00-00:02 00:03-00:04 23:59-24:00"

test "spans cover just the minutes that they were made from" (minutes: List<Minute>) {
  spans = spans_of(minutes)
  for minute in 0..minutes_in_day {
    expect spans.any(span => span.covers(minute)) == minutes.has(minute)
  }
}
