// Sets what a witness described beside the moon and the planets at the time that they gave.
import json { Json }
import ./estimates { Estimate, Topic }
import ./interview { Interview }
import ./sky { ClockTime, Degrees, Minute, Planet, Position, Sky }

// One estimate for each topic, or none where the witness gave no clear one.
pub data Description { time: Estimate?, direction: Estimate?, height: Estimate?, tilt: Estimate? }

pub fn Description.about(self, topic: Topic) -> Estimate? {
  match topic {
    :time => @time
    :direction => @direction
    :height => @height
    :tilt => @tilt
  }
}

// The witness's last word on each topic. If that isn't clear, it withdraws what they said before.
pub fn latest(given: Interview, table: Sky?) -> Description {
  claim every topic: Topic {
    is_anchored(result.about(topic), last_word(given, topic), topic, table)
  }

  describe(table, topic => given.about(topic).last()?.reading.best())
}

// The first clear answer on each topic that wasn't a slip.
pub fn earliest(given: Interview, table: Sky?) -> Description {
  claim every topic: Topic {
    is_anchored(result.about(topic), first_clear(given, topic), topic, table)
  }

  describe(table, topic => first_estimate(given, topic))
}

fn first_estimate(given: Interview, topic: Topic) -> Estimate? {
  claim result == first_clear(given, topic)

  for at, said in given.answers {
    invariant every earlier in 0..at { not is_clear_and_kept(given, earlier, topic) }

    if said.topic == topic and not given.is_slip(at) and said.reading.best() is some(best) {
      return best
    }
  }

  none
}

spec fn last_word(given: Interview, topic: Topic) -> Estimate? {
  given.answers.last_where(answer => answer.topic == topic)?.reading.best()
}

spec fn first_clear(given: Interview, topic: Topic) -> Estimate? {
  first =
    try range_list(0, given.answers.size).find_where(at => is_clear_and_kept(given, at, topic))
  given.answers[first].reading.best()
}

spec fn is_clear_and_kept(given: Interview, at: Int, topic: Topic) -> Bool {
  given.answers.get(at) is some(said)
    and said.topic == topic
    and said.reading.clarity == :clear
    and not given.is_slip(at)
}

spec fn is_anchored(described: Estimate?, said: Estimate?, topic: Topic, table: Sky?) -> Bool {
  estimate = said else return described is none
  described == if topic is :time | :direction { anchored(estimate, table) } else { estimate }
}

fn describe(table: Sky?, pick: fn(Topic) -> Estimate?) -> Description {
  Description {
    time: pick(:time).map(estimate => anchored(estimate, table)),
    direction: pick(:direction).map(estimate => anchored(estimate, table)),
    height: pick(:height),
    tilt: pick(:tilt),
  }
}

// Turns what's measured from the sunset into a clock time or a bearing, if there's a table.
pub fn anchored(estimate: Estimate, table: Sky?) -> Estimate {
  claim result.margin == estimate.margin
  claim match (estimate.scale, table) {
    (:after_sunset, some(known)) =>
      result.scale == :clock and result.value - known.sunset.minute == estimate.value

    // That's the sunset's bearing, to the nearest degree, turned by what the witness said.
    (:right_of_sunset, some(known)) => result.scale == :compass
      and 0 <= result.value < 360
      and (100 * (result.value - estimate.value) - known.sunset_azimuth.units + 49).floor_mod(
        36_000
      ) < 100
    else => result == estimate
  }

  tabled = table else return estimate
  match estimate.scale {
    :after_sunset => Estimate {
      ..estimate,
      scale: :clock,
      value: tabled.sunset.minute + estimate.value,
    }
    :right_of_sunset => {
      bearing = tabled.sunset_azimuth.to_int(:half_up) + estimate.value
      Estimate { ..estimate, scale: :compass, value: bearing.floor_mod(360) }
    }
    else => estimate
  }
}

pub data Difference {
  reported: Int,
  expected: Degrees,
  off_by: Degrees,
  margin: Int,
  is_within_margin: Bool,
}

// A body's tabled position, and how far each reported angle is from it.
pub data Fit { position: Position, direction: Difference?, height: Difference?, tilt: Difference? }
pub Fit is Json { writes_null = true }

pub data PlanetFit { name: Text, fit: Fit?, is_possible_confusion: Bool, is_closer_than_moon: Bool }
pub PlanetFit is Json { writes_null = true }

// A body has no fit if its rows don't reach the time.
pub data Comparison { time: ClockTime, moon: Fit?, planets: List<PlanetFit> }
pub Comparison is Json { writes_null = true }

// Returns none unless the description has a time on that evening.
pub fn compare(seen: Description, table: Sky) -> Comparison? {
  claim (result is not none) == (seen.time is some(said) and 0 <= said.value < 36 * 60)
  claim if result is some(found) {
    seen.time?.value == found.time.minute
      and found.moon?.position == sky.position_at(table.moon, found.time.minute)
      and (if found.moon is some(moon) { is_measured(moon, seen) })
  }

  claim if result is some(found) {
    found.planets.size == table.planets.size and every at, planet in table.planets {
      is_fit_of(found.planets[at], planet, seen, found.time.minute)
    }
  }

  time = try seen.time
  minute = try Minute.of(time.value)
  moon = fit(seen, table.moon, minute)
  Comparison {
    time: ClockTime { minute },
    moon,
    planets: table.planets.map(planet => planet_fit(seen, planet, minute, moon)),
  }
}

fn fit(seen: Description, track: sky.Track, minute: Minute) -> Fit? {
  claim result?.position == sky.position_at(track, minute)
  claim if result is some(found) { is_measured(found, seen) }

  position = try sky.position_at(track, minute)
  Fit {
    position,
    direction: difference(seen.direction, position.azimuth),
    height: difference(seen.height, position.altitude),
    tilt: if position.tilt is some(tilt) { difference(seen.tilt, tilt) } else { none },
  }
}

fn difference(reported: Estimate?, expected: Degrees) -> Difference? {
  Estimate { scale, value, margin } = try reported
  if scale == :point_of_light { return none }

  // Two heights are never more than half a turn apart, so this suits them too.
  gap = (value * 100 - expected.units).abs()
  off_by = min(gap, 36_000 - gap)
  Difference {
    reported: value,
    expected,
    off_by: Degrees.units(off_by),
    margin,
    is_within_margin: off_by <= margin * 100,
  }
}

// The air lifts what's just below the horizon into view.
const lowest_visible: Degrees = -1

// A planet that's up is a possible confusion unless the direction or the height rules it out. A
// reported shape doesn't, since people who expect a crescent can see one in a smudge of light.
fn planet_fit(seen: Description, planet: Planet, minute: Minute, moon: Fit?) -> PlanetFit {
  claim is_fit_of(result, planet, seen, minute)

  // The harm would be to clear a planet that was up just where the witness pointed.
  claim if sky.position_at(planet.positions, minute) is some(position)
      and position.altitude >= 0
      and is_at(seen.direction, position.azimuth)
      and is_at(seen.height, position.altitude) {
    result.is_possible_confusion
  }

  found = fit(seen, planet.positions, minute) else return PlanetFit {
    name: planet.name,
    fit: none,
    is_possible_confusion: false,
    is_closer_than_moon: false,
  }

  is_elsewhere =
    found.direction?.is_within_margin == false or found.height?.is_within_margin == false
  PlanetFit {
    name: planet.name,
    fit: found,
    is_possible_confusion: found.position.altitude >= lowest_visible and not is_elsewhere,
    is_closer_than_moon: moon is some(other) and found.distance() < other.distance(),
  }
}

// Whether the planet's rows don't reach that minute, though it may have been up. If the nearest one
// has it out of view, it had set or not risen.
pub fn is_unchecked(planet: Planet, minute: Int) -> Bool {
  claim result == not is_checked_or_excused(planet, minute)

  rows = planet.positions
  if sky.position_at(rows, minute) is not none { return false }
  nearest = if minute < rows[0].time.minute { rows[0] } else { rows[rows.size - 1] }
  nearest.altitude >= lowest_visible
}

// Leaves out an angle that the witness didn't give, as it does for every other body.
fn Fit.distance(self) -> Degrees { (@direction?.off_by else 0) + (@height?.off_by else 0) }

spec fn is_fit_of(found: PlanetFit, planet: Planet, seen: Description, minute: Int) -> Bool {
  found.name == planet.name
    and found.fit?.position == sky.position_at(planet.positions, minute)
    and (if found.fit is some(measured) { is_measured(measured, seen) })
    and found.is_possible_confusion == could_be(planet, seen, minute)
}

// Whether the planet was up, from 1° below the horizon, and neither angle rules it out.
pub spec fn could_be(planet: Planet, seen: Description, minute: Int) -> Bool {
  sky.position_at(planet.positions, minute) is some(position)
    and position.altitude.units >= -100
    and not is_ruled_out(position.azimuth, seen.direction)
    and not is_ruled_out(position.altitude, seen.height)
}

// Whether the planet has a position then, or its nearest row is more than 1° below the horizon.
pub spec fn is_checked_or_excused(planet: Planet, minute: Int) -> Bool {
  sky.position_at(planet.positions, minute) is not none or any row in planet.positions {
    row.altitude.units < -100 and every other in planet.positions {
      minutes_from(row, minute) <= minutes_from(other, minute)
    }
  }
}

spec fn minutes_from(row: Position, minute: Int) -> Int {
  max(row.time.minute - minute, minute - row.time.minute)
}

// Each angle that the witness gave is set beside the tabled one of the same kind.
spec fn is_measured(found: Fit, seen: Description) -> Bool {
  is_difference(found.direction, seen.direction, found.position.azimuth)
    and is_difference(found.height, seen.height, found.position.altitude)
    and if found.position.tilt is some(tilt) {
      is_difference(found.tilt, seen.tilt, tilt)
    } else {
      found.tilt is none
    }
}

spec fn is_difference(found: Difference?, reported: Estimate?, expected: Degrees) -> Bool {
  said = reported else return found is none
  shown = found else return said.scale == :point_of_light
  said.scale != :point_of_light
    and (shown.reported, shown.expected, shown.margin) == (said.value, expected, said.margin)
    and shown.is_within_margin == not is_ruled_out(expected, reported)
}

// Whether an angle is beyond the witness's margin, whichever way round it's measured.
spec fn is_ruled_out(expected: Degrees, reported: Estimate?) -> Bool {
  said = reported else return false
  gap = max(100 * said.value - expected.units, expected.units - 100 * said.value)
  said.scale != :point_of_light and 100 * said.margin < gap < 36_000 - 100 * said.margin
}

// Whether the witness gave this angle to the nearest degree, or didn't say.
spec fn is_at(reported: Estimate?, angle: Degrees) -> Bool {
  if reported is some(said) {
    said.margin > 0 and -50 <= 100 * said.value - angle.units <= 50
  }
}
