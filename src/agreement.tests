import ./samples { interview_of, sample_sky }
import ./sky { Sky }

fn speaker(name: Str, answers: [Str], table: Sky? = sample_sky()) -> Speaker {
  Speaker { id: name, name, seen: comparison.latest(interview_of(answers), table) }
}

test "witnesses agree across different ways of speaking, and not with themselves" {
  everyone = [
    speaker("amina", ["6:20", "west", "3 fingers", "5 o'clock"]),
    speaker("bilal", ["6:25", "east", "no idea", "a dot"]),
    speaker("dawud", [
      "20 minutes after sunset",
      "a fist left of the sunset",
      "half a fist",
      "a smile",
    ]),
  ]
  found = with_others("amina", everyone[0].seen, everyone)
  expect found.other_witnesses == 2
  expect found.topics.map(tally => (tally.agree, tally.differ)) == [(2, 0), (1, 1), (1, 0), (1, 1)]
  expect found.closest.map(other => other.witness) == ["dawud", "bilal"]
  expect found.closest[1].agree_on == [:time] and found.closest[1].differ_on == [:direction, :tilt]
}

test "two witnesses who don't know aren't counted as agreeing" {
  everyone = ["amina", "bilal"].map(name => speaker(name, ["no idea"]))
  expect with_others("amina", everyone[0].seen, everyone).topics
    .all(tally => tally.agree + tally.differ == 0)
}

test "without a table, a clock time isn't compared with a time after sunset" {
  (a, b) = (speaker("a", ["6:20"], none), speaker("b", ["20 minutes after sunset"], none))
  expect stance(a.seen, b.seen, :time) == :not_comparable
}

test "in a crowd, everyone is counted and the ten closest are named" {
  everyone = List.filled_by(30, i => speaker("{i}", ["6:20", if i < 25 { "east" } else { "west" }]))
  found = with_others("29", everyone[29].seen, everyone)
  expect found.topics[1] == Tally { topic: :direction, agree: 4, differ: 25 }
  expect found.closest.map(other => other.witness).join(" ") == "25 26 27 28 0 1 2 3 4 5"
}

test "two witnesses agree up to the edge of the wider margin, whichever is asked" {
  (topic, mine, edge, beyond) = each(
    (Topic.time, "6:20", "6:30", "6:31"),
    (Topic.time, "6:20", "10 minutes after sunset", "9 minutes after sunset"),
    (Topic.time, "11:55 pm", "12:05 am", "12:06 am"),
    (Topic.direction, "west", "247", "246"),
    (Topic.direction, "north", "337", "336"),
    (Topic.direction, "356", "4", "5"),
    (Topic.direction, "WSW", "a fist left of the sunset", "9 degrees left of the sunset"),
    (Topic.height, "a fist", "17 degrees", "18 degrees"),
    (Topic.height, "overhead", "70 degrees", "69 degrees"),
    (Topic.tilt, "12 o'clock", "11 o'clock", "10 o'clock"),
    (Topic.tilt, "a smile", "lower left", "8 o'clock"),
    (Topic.tilt, "a dot", "no shape", "12 o'clock"),
  )
  before = ["no idea", "no idea", "no idea"][..Int(topic)]
  [a, b, c] = [mine, edge, beyond].map(words => speaker(words, before + [words]).seen) else never
  expect stance(a, b, topic) == :agree and stance(b, a, topic) == :agree
  expect stance(a, c, topic) == :differ and stance(c, a, topic) == :differ
}

test "only a witness's last word is compared, and one that isn't clear withdraws the rest" {
  (correction, expected) =
    each(("6:45", Stance.agree), ("7:30", Stance.differ), ("late", Stance.not_comparable))
  var given = interview_of([each("6:10", "6:45")])
  given.correct(:time, correction, Moment.epoch())
  expect stance(comparison.latest(given, sample_sky()), speaker("b", ["6:40"]).seen, :time)
    == expected
}

// On each topic, the first two of these are far apart, and the third says nothing.
const choices: List<List<Str>> = [
  ["6:10", "40 minutes after sunset", "no idea"],
  ["west", "north", "no idea"],
  ["a finger", "four fists", "no idea"],
  ["a smile", "a dot", "no idea"],
]

type Choice = Int where 0 <= it <= 2

// The crowd is drawn twice over, so that it's often more than ten and has ties.
type Crowd = List<[Choice; 4]> where it.size <= 12

test "the ten who agree on the most topics are named, and ties keep their order" (
  mine: [Choice; 4],
  drawn: Crowd,
  pick: u8,
) {
  var crowd: List<[Choice; 4]> = drawn + drawn
  me = Int(pick) % (crowd.size + 1)
  crowd.insert(me, mine)
  everyone = List.filled_by(
    crowd.size,
    at => speaker("{at}", List.filled_by(4, i => choices[i][crowd[at][i]])),
  )

  var expected = List<Text>()
  for wanted in reverse 0..=4 {
    for at, theirs in crowd {
      agreed = [0, 1, 2, 3].count(i => mine[i] == theirs[i] and mine[i] != 2)
      if at != me and agreed == wanted { expected.push("{at}") }
    }
  }

  found = with_others("{me}", everyone[me].seen, everyone)
  expect found.closest.map(other => other.witness_id) == expected.first_items(10)
}
