// The part of a list of beds or lamps that fits on the screen.

// It has those from `first` up to `end`, of `count` in all.
pub data Screenful { first: Size = 0, end: Size = 0, count: Size = 0 }

// The list is shown `room` at a time, and this is the screenful that has the selected one.
pub fn Screenful.around(selected: Size, count: Size, room: Size) -> Screenful {
  first = selected / room * room
  Screenful { first, end: min(first + room, count), count }
}

pub fn Screenful.size(self) -> Size { @end - @first }
