// The astronomer's table for one site on one evening, and the sky between its rows.
import json { Json }

// Minutes since the midnight that began the evening's date, by the site's own clocks. Hours go on
// past 24, so that a moonset at "24:40" comes after a sunset at "23:30".
pub type Minute = Int where 0 <= it < 36 * 60

pub const noon = 12 * 60

pub data ClockTime { minute: Minute }

pub ClockTime is Shown {
  fn text(self) -> Text { clock_text(@minute) }
}

pub ClockTime is FromText {
  misfit = "must be a time from 00:00 to 35:59"

  fn read(text: Str) -> ClockTime? {
    (hours, rest) = text.cut(':')
    minutes = try rest
    if hours.size != 2 or minutes.size != 2 { return none }
    (hour, minute) = (try hours.parse_digits(10), try minutes.parse_digits(10))
    if hour >= 36 or minute >= 60 { return none }
    ClockTime { minute: Int(hour) * 60 + Int(minute) }
  }
}

pub fn clock_text(minute: Int) -> Text { "{(minute / 60).zero_pad(2)}:{(minute % 60).zero_pad(2)}" }

pub type Degrees = Decimal(2)
pub type Bearing = Degrees where 0 <= it <= 360
pub type Altitude = Degrees where -90 <= it <= 90

// In hundredths of a degree, which are the units of Degrees.
const full_turn = 36_000
const half_turn = 18_000

// The azimuth goes clockwise from north. The tilt is the way that the middle of the moon's bright
// edge faces, clockwise from straight up as a witness sees it.
pub data Position { time: ClockTime, azimuth: Bearing, altitude: Altitude, tilt: Bearing? = none }
pub Position is Json

pub type Track = List<Position>
  where 1 <= it.size <= 1_440 and is_in_order(it),
    "must have 1 to 1440 rows, each later than the one before (after midnight, write 24:10)"

fn is_in_order(rows: [Position]) -> Bool {
  every i in 1..rows.size { rows[i - 1].time.minute < rows[i].time.minute }
}

pub type PlanetName = Text where 1 <= it.size <= 40
pub data Planet { name: PlanetName, positions: Track }
pub type Planets = List<Planet> where it.size <= 12
pub type Sunset = ClockTime where it.minute >= noon, "must be 12:00 or later"

pub data Sky {
  sunset: Sunset,
  sunset_azimuth: Bearing,
  moonset: ClockTime,
  moon: Track,
  planets: Planets,
}

pub Sky is Json

// Returns none before the first row and after the last, where the table says nothing.
pub fn position_at(track: Track, minute: Int) -> Position? {
  claim (result is not none)
    == (track[0].time.minute <= minute and any row in track { minute <= row.time.minute })
  claim if result is some(found) {
    track.has(found) and found.time.minute == minute or any i in 1..track.size {
      track[i - 1].time.minute < minute < track[i].time.minute
        and is_in_proportion(track[i - 1], found, track[i])
        and found == between(track[i - 1], track[i], minute)
    }
  }

  next = try track.find_where(row => row.time.minute >= minute)
  if track[next].time.minute == minute { return track[next] }
  if next == 0 { return none }
  between(track[next - 1], track[next], minute)
}

fn between(earlier: Position, later: Position, minute: Int) -> Position {
  require earlier.time.minute < minute < later.time.minute
  claim result.time.minute == minute
  claim is_in_proportion(earlier, result, later)
  claim min(earlier.altitude, later.altitude)
    <= result.altitude
    <= max(earlier.altitude, later.altitude)
  claim is_on_short_arc(earlier.azimuth, result.azimuth, later.azimuth)
  claim match (earlier.tilt, later.tilt) {
    (some(from), some(to)) => result.tilt is some(tilt) and is_on_short_arc(from, tilt, to)
    else => result.tilt is none
  }

  (elapsed, span) = (minute - earlier.time.minute, later.time.minute - earlier.time.minute)
  climb = later.altitude.units - earlier.altitude.units
  Position {
    time: ClockTime { minute },
    azimuth: turned(earlier.azimuth, later.azimuth, elapsed, span),
    altitude: Degrees.units(earlier.altitude.units + share(climb, elapsed, span)),
    tilt: match (earlier.tilt, later.tilt) {
      (some(from), some(to)) => turned(from, to, elapsed, span)
      else => none
    },
  }
}

// Goes the short way round, so that halfway from 350 to 10 is 0 and not 180.
fn turned(from: Bearing, to: Bearing, elapsed: Minute, span: Minute) -> Bearing {
  require elapsed < span
  claim is_on_short_arc(from, result, to)
  claim is_share(arc(from, result), arc(from, to), elapsed, span)

  turn = (to.units - from.units + half_turn).floor_mod(full_turn) - half_turn
  Degrees.units((from.units + share(turn, elapsed, span)).floor_mod(full_turn))
}

fn share(whole: Int, elapsed: Minute, span: Minute) -> Int {
  require elapsed < span, -half_turn <= whole <= half_turn
  claim min(whole, 0) <= result <= max(whole, 0)
  claim -span < result * span - whole * elapsed < span

  whole * elapsed / span
}

// Each angle has gone as much of its way as the time has, to within a hundredth of a degree.
spec fn is_in_proportion(earlier: Position, found: Position, later: Position) -> Bool {
  elapsed = found.time.minute - earlier.time.minute
  span = later.time.minute - earlier.time.minute
  start = earlier.altitude.units
  is_share(found.altitude.units - start, later.altitude.units - start, elapsed, span)
    and is_share(
      arc(earlier.azimuth, found.azimuth),
      arc(earlier.azimuth, later.azimuth),
      elapsed,
      span,
    )
    and match (earlier.tilt, found.tilt, later.tilt) {
      (some(from), some(tilt), some(to)) => is_share(arc(from, tilt), arc(from, to), elapsed, span)
      else => true
    }
}

spec fn is_share(part: Int, whole: Int, elapsed: Int, span: Int) -> Bool {
  -span < part * span - whole * elapsed < span
}

spec fn is_on_short_arc(from: Bearing, middle: Bearing, to: Bearing) -> Bool {
  arc(from, middle) + arc(middle, to) == arc(from, to)
}

spec fn arc(a: Bearing, b: Bearing) -> Int {
  gap = max(a.units - b.units, b.units - a.units)
  min(gap, 36_000 - gap)
}
