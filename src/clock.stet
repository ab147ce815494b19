// Times of day. Iceland's clocks show UTC all year, so every day has the same 1,440 minutes.
import time

pub const minutes_in_day = 1440

// One of the day's minutes. Minute 0 runs from 00:00 to 00:01.
pub type Minute = Int where 0 <= it < minutes_in_day

// The instant at which a minute starts, or the end of the day.
pub type Time = Int where 0 <= it <= minutes_in_day

// The minute that the clock shows, counted from the start of the panel's day. It's negative if the
// clock has gone back to an earlier date.
pub type ClockMinute = Int where it < minutes_in_day

pub fn minute_of(moment: Moment) -> Minute {
  shown = time.time_of_day(moment)
  shown.hour * 60 + shown.minute
}

// The minutes from `from` up to `to`. It runs through midnight if `to` is the earlier.
pub data Span { from: Minute, to: Time } where from != to

pub fn Span.covers(self, minute: Minute) -> Bool {
  // It's covered if, going around the clock from the start, you reach it before the end.
  spec length = if @from < @to { @to - @from } else { @to + minutes_in_day - @from }
  claim result == ((minute - @from).floor_mod(minutes_in_day) < length)

  if @from < @to { @from <= minute < @to } else { minute >= @from or minute < @to }
}

// The span is an unbroken run of these minutes, which can't be made longer at either end.
pub spec fn is_whole_run(span: Span, minutes: [Minute]) -> Bool {
  span.from < span.to
    and (every minute: Minute {
      if span.from <= minute < span.to { minutes.has(minute) }
    })
    and every minute in minutes { minute + 1 != span.from and minute != span.to }
}

// The spans are in order, with a gap between any two.
pub spec fn is_apart(spans: [Span]) -> Bool {
  every later in 0..spans.size {
    every earlier in 0..later { spans[earlier].to < spans[later].from }
  }
}

// Joins minutes, in any order, into the fewest spans that don't run through midnight.
pub fn spans_of(minutes: [Minute]) -> List<Span> {
  claim every span in result { is_whole_run(span, minutes) }
  claim every minute in minutes {
    any span in result { span.from <= minute < span.to }
  }

  claim is_apart(result)

  var spans = List<Span>()
  in_order = minutes.sorted()
  for at, minute in in_order {
    invariant is_apart(spans)
    invariant if at == 0 {
      spans.size == 0
    } else {
      spans.size > 0 and spans[spans.size - 1].to == in_order[at - 1] + 1
    }

    invariant every span in spans { span.from < span.to }
    invariant every span in spans {
      every covered: Minute {
        if span.from <= covered < span.to { minutes.has(covered) }
      }
    }

    invariant every done in 0..at {
      any span in spans { span.from <= in_order[done] < span.to }
    }

    if edit spans.last() is some(last) and last.to >= minute {
      last.to = minute + 1
    } else {
      spans.push(Span { from: minute, to: minute + 1 })
    }
  }

  spans
}

pub Span is Shown {
  fn text(self) -> Text { "{time_text(@from)}-{time_text(@to)}" }
}

pub Span is FromText {
  misfit = "must be two different times, such as 22:00-06:00"

  fn read(text: Str) -> Span? {
    (start, end) = text.cut('-')
    from = try Minute.of(try read_time(start))
    to = try read_time(try end)
    if from == to { none } else { Span { from, to } }
  }
}

pub fn time_text(at: Time) -> Text { "{(at / 60).zero_pad(2)}:{(at % 60).zero_pad(2)}" }

pub fn date_text(date: time.Date) -> Text {
  "{date.day} {time.month_names[date.month - 1]} {date.year}"
}

fn read_time(text: Str) -> Time? {
  (hours, some(minutes)) = text.cut(':') else return none
  if hours.size != 2 or minutes.size != 2 { return none }
  hour = Int(try hours.parse_digits(10))
  minute = Int(try minutes.parse_digits(10))
  if minute < 60 { Time.of(hour * 60 + minute) } else { none }
}
