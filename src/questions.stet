// Everything that a witness is ever asked. The wording is fixed, gives no example of an answer,
// and doesn't suppose that what they saw was the moon.
import json { Json }
import ./estimates { Topic }

// Why a question is asked. All but the opening one are follow-ups.
pub type Cause = opening | vague | conflicting | changed
pub Cause is Json

pub data Question { topic: Topic, cause: Cause }

pub fn Question.wording(self) -> Text {
  subject = subject_of(@topic)
  ask = match @cause {
    :opening => opening(@topic)
    :vague => clarifying(@topic)
    :conflicting =>
      "Your answer about {subject} can be read in more than one way. What do you remember best?"
    :changed =>
      "You have described {subject} in different ways, and each is kept. What do you remember best?"
  }

  "{ask} If you don't know, it's fine to say so."
}

table subject_of(topic: Topic) -> Str {
  :time      => "the time"
  :direction => "the direction"
  :height    => "the height"
  :tilt      => "how it looked"
}

table opening(topic: Topic) -> Str {
  :time      => "What time was it when you first saw it?"
  :direction => "Which way were you facing when you saw it?"
  :height    => "How far from the horizon was it? You can count fingers or fists, held at arm's length."
  :tilt      => "What did it look like? If it had a bright edge, which way did that face?"
}

table clarifying(topic: Topic) -> Str {
  :time      => "Can you give the time by the clock, with am or pm, or as minutes before or after sunset?"
  :direction => "Can you give a point of the compass, or say how many fists it was to the left or right of the sun, or of where the sun set?"
  :height    => "With your arm stretched out, how many fingers or fists would fit between it and the horizon?"
  :tilt      => "Picture an upright clock face around it. Which hour was its brightest side nearest to? If it had no shape, you can say that."
}
