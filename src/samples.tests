// Small greenhouses, times and keys for tests.
import time
import ./clock { Span }
import ./greenhouse { Bed, Greenhouse, Lamp, Light, Moles, Price, Watts }

pub const midwinter = time.Date { year: 2026, month: 12, day: 21 }

pub fn at(date: time.Date, minute: Int) -> Moment { date.start_of_day() + 1m * minute }

// What a terminal sends for the arrow keys.
pub const up = "\x1b[A"
pub const down = "\x1b[B"
pub const right = "\x1b[C"
pub const left = "\x1b[D"

pub const flat_prices: [Price; 24] = [10; 24]

pub fn bed(name: Str, target: Moles, take dark: List<Span> = []) -> Bed {
  Bed { name, target, daylight_percent: 100, dark }
}

pub fn lamp(name: Str, watts: Watts, take light: List<Light>) -> Lamp {
  over = light.find_max_by(amount => amount) else panic("there's a bed")
  Lamp { name, watts, over, light }
}

pub fn house_of(
  take beds: List<Bed>,
  take lamps: List<Lamp>,
  prices: [Price; 24] = flat_prices,
) -> Greenhouse {
  Greenhouse { name: "Test", latitude: 64.0, longitude: -21.0, prices, beds, lamps }
}

// A greenhouse to generate, with three beds and three lamps that may spill anywhere.
pub data Sketch { beds: [BedSketch; 3], lamps: [LampSketch; 3], prices: [u8; 24] }
pub data BedSketch { tenths_of_mole: u8, dark: Span? }
pub data LampSketch { watts: u8, light: [u8; 3] }

pub fn Sketch.house(self) -> Greenhouse {
  beds = List.filled_by(3, index => {
    target = Moles.units(Int(@beds[index].tenths_of_mole))
    bed("bed {index}", target, if @beds[index].dark is some(span) { [span] } else { [] })
  })

  lamps = List.filled_by(3, index => {
    lamp(
      "lamp {index}",
      1 + Int(@lamps[index].watts),
      @lamps[index].light.map(light => Light(light)),
    )
  })

  var prices = flat_prices
  for hour, price in @prices { prices[hour] = greenhouse.Kronur.units(Int(price) * 10) }
  house_of(beds, lamps, prices)
}
