// Small greenhouses, times and keys for tests.
import time
import ./clock { Span }
import ./greenhouse { Bed, Greenhouse, Lamp, Light, Moles, Price, Watts }
import ./panel { Panel }

pub const midwinter = time.Date { year: 2026, month: 12, day: 21 }

pub fn at(date: time.Date, minute: Int) -> Moment { date.start_of_day() + 1m * minute }

// What a terminal sends for the arrow keys.
pub const up = "\x1b[A"
pub const down = "\x1b[B"
pub const right = "\x1b[C"
pub const left = "\x1b[D"

pub const flat_prices: [Price; 24] = [10; 24]

pub fn bed(name: Str, target: Moles, take dark: List<Span> = []) -> Bed {
  Bed { name, target, daylight_percent: 100, dark }
}

// No daylight reaches this bed, and it's dark in the hours given, such as "12:00-00:00".
pub fn indoor(name: Str, target: Moles, dark: [Str] = []) -> Bed {
  without_daylight(bed(name, target, dark.map(text => Span.read(text) else panic("that's a span"))))
}

pub fn without_daylight(take lit: Bed) -> Bed { Bed { ..lit, daylight_percent: 0 } }

pub fn lamp(name: Str, watts: Watts, take light: List<Light>) -> Lamp {
  over = light.find_max_by(amount => amount) else panic("there's a bed")
  Lamp { name, watts, over, light }
}

pub fn house_of(
  take beds: List<Bed>,
  take lamps: List<Lamp>,
  prices: [Price; 24] = flat_prices,
) -> Greenhouse {
  Greenhouse { name: "Test", latitude: 64.0, longitude: -21.0, prices, beds, lamps }
}

// Lamp A is over Basil, and lamp B over Cress, and each may spill on the other's bed. Unless you
// change something, A is scheduled from 00:00 to 05:00, and B from 16:00 to 21:00.
pub fn basil_and_cress(
  take basil: Bed = indoor("Basil", 3.6, ["05:00-00:00"]),
  take cress: Bed = indoor("Cress", 1.8),
  spill_of_a: Light = 0,
  spill_of_b: Light = 0,
) -> Greenhouse {
  house_of([basil, cress], [lamp("A", 1000, [200, spill_of_a]), lamp("B", 500, [spill_of_b, 100])])
}

// The panel for Basil and Cress, once it has run from midnight until this hour.
pub fn two_lamps_at(hour: Int) -> Panel {
  var panel = Panel.new(basil_and_cress(), at(midwinter, 0))
  for minute in 1..=60 * hour { panel.move_to(at(midwinter, minute)) }
  panel
}

// The lamp has to burn for an hour, and electricity is cheapest from 22:00 to 23:00.
pub fn one_hour_of_lamp() -> Greenhouse {
  var prices = flat_prices
  prices[22] = 5
  house_of([bed("Mint", 0.6)], [lamp("North", 1000, [167])], prices)
}

// Each bed has a lamp of its own, which is needed from 16:00 to 21:00.
pub fn like_beds(count: Size) -> Greenhouse {
  lamps = List.filled_by(count, over => {
    lamp("L{over + 1}", 500, List.filled_by(count, on => Light(if on == over { 200 } else { 0 })))
  })

  house_of(List.filled_by(count, index => indoor("B{index + 1}", 3.6)), lamps)
}

pub type BedCount = Int where 1 <= it <= 30

// A greenhouse to generate, with three beds and three lamps that may spill anywhere.
pub data Sketch { beds: [BedSketch; 3], lamps: [LampSketch; 3], prices: [u8; 24] }
pub data BedSketch { tenths_of_mole: u8, dark: Span? }
pub data LampSketch { watts: u8, light: [u8; 3] }

pub fn Sketch.house(self) -> Greenhouse {
  beds = List.filled_by(3, index => {
    target = Moles.units(Int(@beds[index].tenths_of_mole))
    bed("bed {index}", target, if @beds[index].dark is some(span) { [span] } else { [] })
  })

  lamps = List.filled_by(3, index => {
    lamp(
      "lamp {index}",
      1 + Int(@lamps[index].watts),
      @lamps[index].light.map(light => Light(light)),
    )
  })

  var prices = flat_prices
  for hour, price in @prices { prices[hour] = greenhouse.Kronur.units(Int(price) * 10) }
  house_of(beds, lamps, prices)
}
