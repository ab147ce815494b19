// What the gardener has decided for the lamps, which the schedule has to work around.
import ./clock { Time }
import ./greenhouse { Lamp }

pub data Overrides {
  // The names of the lamps that mustn't be scheduled. These are saved, and may outlast their lamps.
  out_of_service: Set<Text> = Set(),
  // When each of today's work lights ends, by its lamp's position. It's on until then.
  work_lights: Map<Size, Time> = Map(),
}

// When a lamp's work light ends. This is in the past for a lamp that isn't one.
pub fn Overrides.work_end(self, lamp: Size) -> Time { @work_lights.get(lamp) else 0 }

// Just the lamps with these names are out from now on, which ends their work lights.
pub fn Overrides.set_out_of_service(edit self, take names: Set<Text>, lamps: [Lamp]) {
  claim identical(@out_of_service, old names)
  claim every at, lamp in lamps {
    @work_end(at) == if @out_of_service.has(lamp.name) { 0 } else { (old self).work_end(at) }
  }

  @work_lights.retain((at, _) => not names.has(lamps[at].name))
  @out_of_service = names
}
