// Runs the built server on the largest table and the longest interview that it allows, kills it,
// and has the committee read the result. Every answer is then interpreted as often as it can be.
// Last comes the longest interview that has a slip on every topic.
import exec
import json { Json }
import unix
import web
import /src/sky { ClockTime, Planet, Position, Sky }
import /src/verdicts { Basis }
import ./built

data Question is Json { number: Int }
data Progress is Json { next_question: Question? }
data Answer is Json { words: Text }
data Report is Json { id: Text, flags: List<Text>, answers: List<Answer>, basis: Basis }
data Reports is Json { testimony: List<Report> }
data Offer is Json { answer: Int, meaning: Text?? }
data Offers is Json { basis: Basis, interpretations: List<Offer> }

const topics: List<Str> = ["time", "direction", "height", "tilt"]

fn put(api: web.Client, path: Url, body: Text) {
  _ = api.request(path, web.Request { method: "PUT", body: :bytes("application/json", body.bytes) })
}

fn largest_table() -> Sky {
  rows = List.filled_by(1_440, i => Position {
    time: ClockTime { minute: 720 + i },
    azimuth: 260.25,
    altitude: -10.25,
    tilt: 150.25,
  })

  Sky {
    sunset: ClockTime { minute: 18 * 60 },
    sunset_azimuth: 270,
    moonset: ClockTime { minute: 18 * 60 + 50 },
    moon: rows,
    planets: List.filled_by(12, i => Planet { name: "planet {i}", positions: rows }),
  }
}

// Gives the same words to every question, until there are none left.
fn answer_all(witness: web.Client, words: Str) {
  var progress = witness.get_json<Progress>("/interviews/2024-03-10/hill")
  while progress.next_question is some(question) {
    body = json.object().put("question", question.number).put("words", words).finish()
    progress = witness.post_json<Progress>("/interviews/2024-03-10/hill/answers", body)
  }
}

// Corrects each topic ten times, and answers every follow-up.
fn give_longest(witness: web.Client, words: Str, ends_with_slips: Bool) {
  answer_all(witness, words)
  for topic in topics {
    for count in 1..=10 {
      slip = ends_with_slips and count == 10
      body = json.object().put("topic", topic).put("words", words).put("slip", slip).finish()
      _ = witness.post_json<Progress>("/interviews/2024-03-10/hill/corrections", body)
      answer_all(witness, words)
    }
  }
}

// Sends one meaning for every answer, or with none withdraws them all.
fn interpret_all(member: web.Client, report: Report, meaning: fn(Str) -> Text?) -> Report {
  interpretations = List.filled_by(report.answers.size, at => Offer {
    answer: at + 1,
    meaning: some(meaning(topic_of(at))),
  })

  body = json.encode(Offers { basis: report.basis, interpretations })
  member.post_json<Report>("/testimony/{report.id}/interpretations", body)
}

// Each topic's first three answers come first, and then the thirty from its corrections.
fn topic_of(at: Int) -> Str {
  topics[if at < 12 { at / 3 } else { (at - 12) / 30 }]
}

// It's padded with tabs, which JSON has to escape.
fn longest_meaning(topic: Str) -> Text {
  words = match topic {
    "time" => "6:20 pm"
    "direction" => "west"
    "height" => "three fingers"
    else => "like a smile"
  }

  words.pad_start(1_000, '\t')
}

fn main() {
  var server = built.start()
  (chair, astronomer) = (built.signed_in("/login", "chair"), built.signed_in("/join", "falak"))
  put(chair, "/staff/falak", `{"role":"astronomer"}`)
  put(astronomer, "/sites/hill", `{"name":"Signal Hill"}`)
  put(astronomer, "/sky/2024-03-10/hill", json.encode(largest_table()))

  // These 1,000 bytes are never clear, so each correction gets both of its follow-ups.
  (witness, words) = (built.signed_in("/join", "amina"), "not " + "7,".repeat(498))
  give_longest(witness, words, ends_with_slips: false)

  _ = exec.stop(server, :kill, 0s)
  server = built.start()
  [report] = chair.get_json<Reports>("/testimony").testimony else panic("the testimony is lost")
  if report.answers != List.filled(132, Answer { words }) { panic("the answers have changed") }
  if report.flags != ["after_moonset", "unchecked_time"] { panic("the flags are {report.flags}") }

  var latest = copy report
  for _ in 0..10 {
    latest = interpret_all(chair, latest, topic => longest_meaning(topic))
    if latest.flags != ["after_moonset", "interpreted"] { panic("the flags are {latest.flags}") }
    latest = interpret_all(chair, latest, _ => none)
  }

  _ = exec.stop(server, :kill, 0s)
  server = built.start()
  expected = Report { ..report, basis: Basis { ..report.basis, interpretations: 132 * 20 } }
  if chair.get_json<Reports>("/testimony").testimony != [expected] {
    panic("the interpretations are lost, or the withdrawn ones still count")
  }

  // Each slip answers a second follow-up, so its retyping gets none.
  give_longest(built.signed_in("/join", "bilal"), words, ends_with_slips: true)
  slipped =
    chair.get_json<Reports>("/testimony").testimony.filter(other => other.id != report.id)[0]
  if slipped.answers != List.filled(124, Answer { words }) { panic("a slip is lost") }
  if slipped.flags != ["after_moonset", "unchecked_time", "has_slip"] {
    panic("the flags are {slipped.flags}")
  }

  // On Windows, :term is a kill.
  stopped = exec.stop(server, :term, 10s)
  if stopped is not :exited(0) and Process.system() is not :windows {
    panic("the server didn't stop cleanly")
  }
}
