import ./samples { interview_of, sample_sky }
import ./sky { Sky }

fn speaker(name: Str, answers: [Str], table: Sky? = sample_sky()) -> Speaker {
  Speaker { id: name, name, seen: comparison.latest(interview_of(answers), table) }
}

test "witnesses agree across different ways of speaking, and not with themselves" {
  everyone = [
    speaker("amina", ["6:20", "west", "3 fingers", "5 o'clock"]),
    speaker("bilal", ["6:25", "east", "no idea", "a dot"]),
    speaker("dawud", [
      "20 minutes after sunset",
      "a fist left of the sunset",
      "half a fist",
      "a smile",
    ]),
  ]
  found = with_others("amina", everyone[0].seen, everyone)
  expect found.other_witnesses == 2
  expect found.topics.map(tally => (tally.agree, tally.differ)) == [(2, 0), (1, 1), (1, 0), (1, 1)]
  expect found.closest.map(other => other.witness) == ["dawud", "bilal"]
  expect found.closest[1].agree_on == [:time] and found.closest[1].differ_on == [:direction, :tilt]
}

test "two witnesses who don't know aren't counted as agreeing" {
  everyone = ["amina", "bilal"].map(name => speaker(name, ["no idea"]))
  expect with_others("amina", everyone[0].seen, everyone).topics
    .all(tally => tally.agree + tally.differ == 0)
}

test "without a table, a clock time isn't compared with a time after sunset" {
  (a, b) = (speaker("a", ["6:20"], none), speaker("b", ["20 minutes after sunset"], none))
  expect stance(a.seen, b.seen, :time) == :not_comparable
}

test "in a crowd, everyone is counted and the ten closest are named" {
  everyone = List.filled_by(30, i => speaker("{i}", ["6:20", if i < 25 { "east" } else { "west" }]))
  found = with_others("29", everyone[29].seen, everyone)
  expect found.topics[1] == Tally { topic: :direction, agree: 4, differ: 25 }
  expect found.closest.map(other => other.witness).join(" ") == "25 26 27 28 0 1 2 3 4 5"
}
