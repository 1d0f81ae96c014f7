// How far the witnesses at one site on one evening agree with each other.
import json { Json }
import ./comparison { Description }
import ./estimates { Estimate, Topic }

const max_closest = 10

pub data Speaker { id: Text, name: Text, seen: Description }

// How many of the other witnesses agree and differ on a topic.
pub data Tally { topic: Topic, agree: Int, differ: Int }

pub data Pairing { witness_id: Text, witness: Text, agree_on: List<Topic>, differ_on: List<Topic> }

// The tallies count everyone. `closest` names those who agree on the most topics.
pub data Agreement { other_witnesses: Int, topics: List<Tally>, closest: List<Pairing> }
pub Agreement is Json

type Stance = agree | differ | not_comparable

fn stance(a: Description, b: Description, topic: Topic) -> Stance {
  claim (result == :agree) == agree(a.about(topic), b.about(topic))
  claim (result == :differ) == differ(a.about(topic), b.about(topic))

  (some(mine), some(theirs)) = (a.about(topic), b.about(topic)) else return :not_comparable
  if mine.is_near(theirs) {
    :agree
  } else if mine.contradicts(theirs) {
    :differ
  } else {
    :not_comparable
  }
}

// `everyone` includes the witness.
pub fn with_others(witness_id: Str, seen: Description, everyone: [Speaker]) -> Agreement {
  // The harm would be a witness who backs themselves up, or one who differs and isn't counted.
  spec others = everyone.filter(other => other.id != witness_id)
  claim result.other_witnesses == others.size and result.closest.size == min(others.size, 10)
  claim result.topics.map(tally => tally.topic) == Topic.all
  claim every tally in result.topics { counts_everyone_else(tally, witness_id, seen, everyone) }
  claim every named in result.closest {
    named.witness_id != witness_id and any other in everyone { named == pairing(seen, other) }
  }

  var topics = Topic.all.map(topic => Tally { topic, agree: 0, differ: 0 })
  var ranked = List<(Int, Int)>()
  for at, other in everyone {
    invariant ranked.size == everyone[..at].count(speaker => speaker.id != witness_id)
    invariant every (_, i) in ranked { 0 <= i < at and everyone[i].id != witness_id }
    invariant topics.size == 4 and every i, tally in topics {
      tally.topic == Topic.all[i] and counts_everyone_else(tally, witness_id, seen, everyone[..at])
    }

    if other.id == witness_id { continue }
    var agreed = 0
    for edit tally in topics {
      match stance(seen, other.seen, tally.topic) {
        :agree => {
          tally.agree += 1
          agreed += 1
        }
        :differ => tally.differ += 1
        :not_comparable => {}
      }
    }

    ranked.push((agreed, at))
  }

  ranked.sort_by_int(((agreed, _)) => -agreed)
  closest = ranked.first_items(max_closest).map(((_, at)) => pairing(seen, everyone[at]))
  Agreement { other_witnesses: ranked.size, topics, closest }
}

fn pairing(seen: Description, other: Speaker) -> Pairing {
  claim result.witness_id == other.id and result.witness == other.name
  claim every topic: Topic {
    result.agree_on.has(topic) == agree(seen.about(topic), other.seen.about(topic))
      and result.differ_on.has(topic) == differ(seen.about(topic), other.seen.about(topic))
  }

  Pairing {
    witness_id: other.id,
    witness: other.name,
    agree_on: Topic.all.filter(topic => stance(seen, other.seen, topic) == :agree),
    differ_on: Topic.all.filter(topic => stance(seen, other.seen, topic) == :differ),
  }
}

spec fn counts_everyone_else(
  tally: Tally,
  witness_id: Str,
  seen: Description,
  everyone: [Speaker],
) -> Bool {
  mine = seen.about(tally.topic)
  tally.agree == everyone.count(
    other => other.id != witness_id and agree(mine, other.seen.about(tally.topic))
  )
    and tally.differ == everyone.count(
      other => other.id != witness_id and differ(mine, other.seen.about(tally.topic))
    )
}

// Both gave a clear answer in the same terms, and one's margin reaches the other's value.
spec fn agree(mine: Estimate?, theirs: Estimate?) -> Bool {
  (some(a), some(b)) = (mine, theirs) else return false
  a.scale == b.scale and (reaches(a, b.value) or reaches(b, a.value))
}

// A point of light differs from any shape. Other scales can't be compared with each other.
pub spec fn differ(mine: Estimate?, theirs: Estimate?) -> Bool {
  (some(a), some(b)) = (mine, theirs) else return false
  not agree(mine, theirs)
    and (a.scale == b.scale or a.scale == :point_of_light or b.scale == :point_of_light)
}

spec fn reaches(estimate: Estimate, value: Int) -> Bool {
  (low, high) = (estimate.value - estimate.margin, estimate.value + estimate.margin)
  low <= value <= high
    or (estimate.scale is :compass | :bright_edge and (low <= value - 360 or value + 360 <= high))
}
