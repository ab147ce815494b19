// A work light is a lamp that the gardener has switched on to see by.
import ./clock { Time }

// When each of today's work lights ends, by its lamp's position. It's on until then.
pub data WorkLights { ends: Map<Size, Time> = Map() }

// This is in the past for a lamp that isn't a work light.
pub fn WorkLights.end_of(self, lamp: Size) -> Time { @ends.get(lamp) else 0 }
