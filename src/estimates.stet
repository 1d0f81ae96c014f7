// What an answer was understood to say. Nothing here knows the expected sky.
import json { Json }

pub type Topic = time | direction | height | tilt
pub Topic is Json

// Times are in minutes, as sky.Minute counts them, and angles are in whole degrees.
pub type Scale =
  | clock
  | after_sunset
  | compass
  | right_of_sunset
  | above_horizon
  | bright_edge
  | point_of_light

// The margin is how far off a truthful witness who speaks in these terms may be.
pub data Estimate { scale: Scale, value: Int, margin: Int }

// `unsure` means that the witness says that they don't know. Alone, that's a full answer.
pub type Clarity = clear | vague | conflicting | unsure
pub Clarity is Json

// Even an answer that isn't clear keeps every estimate that was found in it.
pub data Reading {
  clarity: Clarity,
  estimates: List<Estimate>,

  // For an unclear answer on another topic, the times that its words would give as the time.
  possible_times: List<Estimate> = [],

  // Whether an unsure answer says more than "I don't know", and so is worth a follow-up.
  is_hesitant: Bool = false,
} where clarity != :clear or estimates.size > 0

// The most precise estimate of a clear answer.
pub fn Reading.best(self) -> Estimate? {
  if @clarity == :clear { @estimates.min_by(estimate => estimate.margin) } else { none }
}

// Whether it's a plain "I don't know", which is a full answer.
pub fn Reading.is_plainly_unsure(self) -> Bool { @clarity == :unsure and not @is_hesitant }

// Keeps what was found, but never as a clear answer.
pub fn Reading.doubted(take self) -> Reading {
  if @clarity == :clear { Reading { ..self, clarity: :vague } } else { self }
}

// For an answer with more in it than harmless words, which makes an unsure one hesitant.
pub fn Reading.saying_more(take self) -> Reading {
  Reading { ..self, is_hesitant: @clarity == :unsure }
}

pub fn Estimate.is_near(self, other: Estimate) -> Bool {
  gap = (@value - other.value).abs()
  goes_round = @scale is :compass | :bright_edge
  @scale == other.scale
    and (if goes_round { min(gap, 360 - gap) } else { gap }) <= max(@margin, other.margin)
}

// A clock time can't be compared with a time after sunset, nor a compass point with a distance from
// it, without the astronomer's table. A follow-up that used the table would give it away.
pub fn Estimate.contradicts(self, other: Estimate) -> Bool {
  if @scale == other.scale { return not @is_near(other) }
  @scale == :point_of_light or other.scale == :point_of_light
}

pub fn Estimate.in_words(self) -> Text {
  size = @value.abs()
  match @scale {
    :clock => {
      (hour, minute) = (@value / 60 % 24, @value % 60)
      "{(hour + 11) % 12 + 1}:{minute.zero_pad(2)} {if hour < 12 { "am" } else { "pm" }}"
    }
    :after_sunset =>
      "{size.with_noun("minute", "minutes")} {if @value < 0 { "before" } else { "after" }} sunset"
    :compass => "bearing {size}°"
    :right_of_sunset => "{size}° {if @value < 0 { "left" } else { "right" }} of where the sun set"
    :above_horizon => "{size}° above the horizon"
    :bright_edge => "bright edge {size}° clockwise from the top"
    :point_of_light => "a point of light"
  }
}
