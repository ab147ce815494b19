// The beds, the lamps and the price of electricity, and the file that describes them.
import json { Json }
import ./clock { Minute, Span }

// Brightness, in µmol of photons per m² per second. Full sun is about 2,000.
pub type Light = Int where 0 <= it <= 5000

// A day's light, in mol/m². The whole day at the greatest `Light` comes to 432.
pub type Moles = Decimal(1)
pub type Target = Moles where 0 <= it <= max_target
pub const max_target: Moles = 432

pub type Kronur = Decimal(2)

// The price of one kWh.
pub type Price = Kronur where 0 <= it <= 1_000_000

pub type Percent = Int where 0 <= it <= 100
pub type Watts = Int where 1 <= it <= 1_000_000
pub type Latitude = F64 where -90.0 <= it <= 90.0
pub type Longitude = F64 where -180.0 <= it <= 180.0
type Name = Text where not it.is_blank(), "can't be blank"

pub data Bed is Json {
  name: Name,
  target: Target,
  // How much of the daylight at the sensor reaches this bed.
  daylight_percent: Percent,
  dark: List<Span>,
}

pub fn Bed.is_dark(self, minute: Minute) -> Bool { @dark.any(span => span.covers(minute)) }

pub data Lamp {
  name: Text,
  watts: Watts,
  // The position of the bed that it hangs over.
  over: Size,
  // What it adds to each bed, in the order of the beds. That includes what it spills.
  light: List<Light>,
}

pub data Greenhouse {
  name: Text,
  latitude: Latitude,
  longitude: Longitude,
  prices: [Price; 24],
  beds: List<Bed>,
  lamps: List<Lamp>,
  // Whether a relay switches the lamps, by the panel's orders.
  has_relay: Bool = false,
} where beds.size > 0 and every lamp in lamps { lamp.light.size == beds.size }

// The file has the same shape, except that its lamps refer to beds by name.
data Description is Json {
  name: Text,
  latitude: Latitude,
  longitude: Longitude,
  prices: [Price; 24],
  beds: List<Bed>,
  lamps: List<LampDescription>,
  relay: Bool = false,
}

data LampDescription is Json {
  name: Name,
  watts: Watts,
  over: Text,
  light: Light,
  spill: Map<Text, Light> = Map(),
}

pub type Mistake = no_beds | repeated_name(Text) | unknown_bed(Text) | spills_on_own_bed(Text)

pub Mistake is Shown {
  fn text(self) -> LogLine {
    match self {
      :no_beds => "there are no beds"
      :repeated_name(name) => "the name {name} is used twice"
      :unknown_bed(name) => "there's no bed named {name}"
      :spills_on_own_bed(lamp) => "the lamp {lamp} lists its own bed under spill"
    }
  }
}

// What the file says that this lamp gives the bed with this name.
spec fn stated_light(lamp: LampDescription, bed: Text) -> Int {
  if bed == lamp.over { lamp.light } else { lamp.spill.get(bed) else 0 }
}

spec fn is_placed_as_stated(placed: Lamp, lamp: LampDescription, beds: [Bed]) -> Bool {
  placed.name == lamp.name
    and placed.watts == lamp.watts
    and placed.over < beds.size
    and beds[placed.over].name == lamp.over
    and placed.light.size == beds.size
    and every at, bed in beds { placed.light[at] == stated_light(lamp, bed.name) }
}

spec fn is_as_stated(house: Greenhouse, file: Description) -> Bool {
  house.name == file.name
    and identical(house.latitude, file.latitude)
    and identical(house.longitude, file.longitude)
    and house.prices == file.prices
    and house.has_relay == file.relay
    and house.beds == file.beds
    and house.lamps.size == file.lamps.size
    and every at, lamp in file.lamps { is_placed_as_stated(house.lamps[at], lamp, file.beds) }
}

// The lamp names only beds that exist, and says just once what it gives its own.
spec fn fits(lamp: LampDescription, beds: [Bed]) -> Bool {
  (any bed in beds { bed.name == lamp.over }) and every name, _ in lamp.spill {
    name != lamp.over and any bed in beds { bed.name == name }
  }
}

spec fn makes_sense(file: Description) -> Bool {
  file.beds.size > 0
    and file.beds.all_distinct(bed => bed.name)
    and file.lamps.all_distinct(lamp => lamp.name)
    and every lamp in file.lamps { fits(lamp, file.beds) }
}

// Unknown fields are refused, since a misspelled "spill" would let a lamp into a bed's night.
pub fn Greenhouse.parse(source: [u8]) -> Greenhouse {
  claim if succeeds {
    is_as_stated(result, json.decode_strict<Description>(source))
  }

  // A file that has the right fields is refused exactly when its names make no sense.
  claim if json.decode_strict<Description>(source) returns file { succeeds == makes_sense(file) }

  Description { name, latitude, longitude, prices, beds, lamps, relay } =
    json.decode_strict<Description>(source)
  if beds.is_empty() { fail Mistake.no_beds }
  check_distinct(beds.map(bed => bed.name))
  check_distinct(lamps.map(lamp => lamp.name))

  var placed = List<Lamp>()
  for lamp in lamps { placed.push(place(lamp, beds)) }
  Greenhouse { name, latitude, longitude, prices, beds, lamps: placed, has_relay: relay }
}

const example_source: [u8] = embed "../example/greenhouse.json"

pub fn Greenhouse.example() -> Greenhouse {
  Greenhouse.parse(example_source) catch _ { panic("the example is valid") }
}

fn check_distinct(names: [Name]) {
  claim succeeds == names.all_distinct(name => name)

  for at, name in names {
    if names[..at].has(name) { fail Mistake.repeated_name(name) }
  }
}

fn place(lamp: LampDescription, beds: [Bed]) -> Lamp {
  claim succeeds == fits(lamp, beds)
  claim if succeeds and beds.all_distinct(bed => bed.name) {
    is_placed_as_stated(result, lamp, beds)
  }

  over = find_bed(beds, lamp.over)
  var light: List<Light> = List.filled(beds.size, 0)
  light[over] = lamp.light
  for name, spilled in lamp.spill {
    invariant if beds.all_distinct(each => each.name) {
      every at, each in beds {
        light[at]
          == if at != over and _rest.has(each.name) { 0 } else { stated_light(lamp, each.name) }
      }
    }

    bed = find_bed(beds, name)
    if bed == over { fail Mistake.spills_on_own_bed(lamp.name) }
    light[bed] = spilled
  }

  Lamp { name: lamp.name, watts: lamp.watts, over, light }
}

fn find_bed(beds: [Bed], name: Str) -> Size {
  beds.find_where(bed => bed.name == name) else fail Mistake.unknown_bed(name)
}
