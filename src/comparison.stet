// Sets what a witness described beside the moon and the planets at the time that they gave.
import json { Json }
import ./estimates { Estimate, Topic }
import ./interview { Interview }
import ./sky { ClockTime, Degrees, Minute, Planet, Position, Sky }

// One estimate for each topic, or none where the witness gave no clear one.
pub data Description { time: Estimate?, direction: Estimate?, height: Estimate?, tilt: Estimate? }

pub fn Description.about(self, topic: Topic) -> Estimate? {
  match topic {
    :time => @time
    :direction => @direction
    :height => @height
    :tilt => @tilt
  }
}

// The witness's last word on each topic. If that isn't clear, it withdraws what they said before.
pub fn latest(given: Interview, table: Sky?) -> Description {
  describe(table, topic => given.about(topic).last()?.reading.best())
}

// The first clear answer on each topic.
pub fn earliest(given: Interview, table: Sky?) -> Description {
  describe(table, topic => interview.clear_estimates(given.about(topic)).first())
}

fn describe(table: Sky?, pick: fn(Topic) -> Estimate?) -> Description {
  Description {
    time: pick(:time).map(estimate => anchored(estimate, table)),
    direction: pick(:direction).map(estimate => anchored(estimate, table)),
    height: pick(:height),
    tilt: pick(:tilt),
  }
}

// Turns what's measured from the sunset into a clock time or a bearing, if there's a table.
pub fn anchored(estimate: Estimate, table: Sky?) -> Estimate {
  tabled = table else return estimate
  match estimate.scale {
    :after_sunset => Estimate {
      ..estimate,
      scale: :clock,
      value: tabled.sunset.minute + estimate.value,
    }
    :right_of_sunset => {
      bearing = tabled.sunset_azimuth.to_int(:half_up) + estimate.value
      Estimate { ..estimate, scale: :compass, value: bearing.floor_mod(360) }
    }
    else => estimate
  }
}

pub data Difference {
  reported: Int,
  expected: Degrees,
  off_by: Degrees,
  margin: Int,
  is_within_margin: Bool,
}

// A body's tabled position, and how far each reported angle is from it.
pub data Fit { position: Position, direction: Difference?, height: Difference?, tilt: Difference? }
pub Fit is Json { writes_null = true }

pub data PlanetFit { name: Text, fit: Fit?, is_possible_confusion: Bool, is_closer_than_moon: Bool }
pub PlanetFit is Json { writes_null = true }

// A body has no fit if its rows don't reach the time.
pub data Comparison { time: ClockTime, moon: Fit?, planets: List<PlanetFit> }
pub Comparison is Json { writes_null = true }

// Returns none unless the description has a time on that evening.
pub fn compare(seen: Description, table: Sky) -> Comparison? {
  time = try seen.time
  minute = try Minute.of(time.value)
  moon = fit(seen, table.moon, minute)
  Comparison {
    time: ClockTime { minute },
    moon,
    planets: table.planets.map(planet => planet_fit(seen, planet, minute, moon)),
  }
}

fn fit(seen: Description, track: sky.Track, minute: Minute) -> Fit? {
  position = try sky.position_at(track, minute)
  Fit {
    position,
    direction: difference(seen.direction, position.azimuth),
    height: difference(seen.height, position.altitude),
    tilt: if position.tilt is some(tilt) { difference(seen.tilt, tilt) } else { none },
  }
}

fn difference(reported: Estimate?, expected: Degrees) -> Difference? {
  Estimate { scale, value, margin } = try reported
  if scale == :point_of_light { return none }

  // Two heights are never more than half a turn apart, so this suits them too.
  gap = (value * 100 - expected.units).abs()
  off_by = min(gap, 36_000 - gap)
  Difference {
    reported: value,
    expected,
    off_by: Degrees.units(off_by),
    margin,
    is_within_margin: off_by <= margin * 100,
  }
}

// The air lifts what's just below the horizon into view.
const lowest_visible: Degrees = -1

// A planet that's up is a possible confusion unless the direction or the height rules it out. A
// reported shape doesn't, since people who expect a crescent can see one in a smudge of light.
fn planet_fit(seen: Description, planet: Planet, minute: Minute, moon: Fit?) -> PlanetFit {
  found = fit(seen, planet.positions, minute) else return PlanetFit {
    name: planet.name,
    fit: none,
    is_possible_confusion: false,
    is_closer_than_moon: false,
  }

  is_ruled_out =
    found.direction?.is_within_margin == false or found.height?.is_within_margin == false
  PlanetFit {
    name: planet.name,
    fit: found,
    is_possible_confusion: found.position.altitude >= lowest_visible and not is_ruled_out,
    is_closer_than_moon: moon is some(other) and found.distance() < other.distance(),
  }
}

// Leaves out an angle that the witness didn't give, as it does for every other body.
fn Fit.distance(self) -> Degrees { (@direction?.off_by else 0) + (@height?.off_by else 0) }
