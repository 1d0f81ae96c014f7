// How far the witnesses at one site on one evening agree with each other.
import json { Json }
import ./comparison { Description }
import ./estimates { Topic }

const max_closest = 10

pub data Speaker { id: Text, name: Text, seen: Description }

// How many of the other witnesses agree and differ on a topic.
pub data Tally { topic: Topic, agree: Int, differ: Int }

pub data Pairing { witness_id: Text, witness: Text, agree_on: List<Topic>, differ_on: List<Topic> }

// The tallies count everyone. `closest` names those who agree on the most topics.
pub data Agreement { other_witnesses: Int, topics: List<Tally>, closest: List<Pairing> }
pub Agreement is Json

type Stance = agree | differ | not_comparable

fn stance(a: Description, b: Description, topic: Topic) -> Stance {
  (some(mine), some(theirs)) = (a.about(topic), b.about(topic)) else return :not_comparable
  if mine.is_near(theirs) {
    :agree
  } else if mine.contradicts(theirs) {
    :differ
  } else {
    :not_comparable
  }
}

// `everyone` includes the witness.
pub fn with_others(witness_id: Str, seen: Description, everyone: [Speaker]) -> Agreement {
  var topics = Topic.all.map(topic => Tally { topic, agree: 0, differ: 0 })
  var ranked = List<(Int, Int)>()
  for at, other in everyone {
    if other.id == witness_id { continue }
    var agreed = 0
    for edit tally in topics {
      match stance(seen, other.seen, tally.topic) {
        :agree => {
          tally.agree += 1
          agreed += 1
        }
        :differ => tally.differ += 1
        :not_comparable => {}
      }
    }

    ranked.push((agreed, at))
  }

  ranked.sort_by_int(((agreed, _)) => -agreed)
  closest = ranked.first_items(max_closest).map(((_, at)) => pairing(seen, everyone[at]))
  Agreement { other_witnesses: ranked.size, topics, closest }
}

fn pairing(seen: Description, other: Speaker) -> Pairing {
  Pairing {
    witness_id: other.id,
    witness: other.name,
    agree_on: Topic.all.filter(topic => stance(seen, other.seen, topic) == :agree),
    differ_on: Topic.all.filter(topic => stance(seen, other.seen, topic) == :differ),
  }
}
