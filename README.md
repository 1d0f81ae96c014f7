# Crescent Witness Interview

This HTTP service helps a committee weigh reports of the new crescent. It asks each witness for the time,
direction, height and tilt of what they saw, without leading them. It then sets their account beside an
astronomer's table, flags what needs a closer look, and records what the committee decides.

## Running it

    stet build
    CHAIR_NAME=chair CHAIR_PASSWORD='a long password' tmp/main

Those two settings make the first account, which is the committee's chair. The service listens on
127.0.0.1:8080 (`HOST`, `PORT`), and keeps its data in data/ (`DATA`).

Run this in a second shell to go through one evening. It needs curl and jq, and `#>` shows what comes back.

```sh
call() { curl -s -X "$2" "127.0.0.1:8080$3" -H "Authorization: Bearer $1" --json "$4"; }
token() { curl -s "127.0.0.1:8080$1" -d "name=$2&password=a+long+password" | jq -r .token; }
chair=$(token /login chair) falak=$(token /join falak) amina=$(token /join amina)

# The chair appoints an astronomer, who adds a site and its table.
call $chair PUT /staff/falak '{"role": "astronomer"}' | jq -r .role
#> astronomer
call $falak PUT /sites/hill '{"name": "Signal Hill"}' | jq -r .id
#> hill
call $falak PUT /sky/2026-03-20/hill '{
  "sunset": "18:00", "sunset_azimuth": 270, "moonset": "18:50",
  "moon": [{"time": "18:00", "azimuth": 260, "altitude": 10, "tilt": 150},
           {"time": "19:00", "azimuth": 266, "altitude": -2, "tilt": 156}],
  "planets": [{"name": "Venus", "positions": [
           {"time": "18:00", "azimuth": 225, "altitude": 34},
           {"time": "21:00", "azimuth": 243, "altitude": -2}]}]}' | jq -c .
#> {"revision":1}

# A witness answers each question by its number. Her vague height gets a follow-up.
interview=/interviews/2026-03-20/hill
next() { jq -r .next_question.wording; }
say() { call $amina POST $interview/answers "{\"question\": $1, \"words\": \"$2\"}" | next; }
call $amina GET $interview | next
#> What time was it when you first saw it? If you don't know, it's fine to say so.
say 1 'twenty past six'
#> Which way were you facing when you saw it? …
say 2 'southwest'
#> How far from the horizon was it? …
say 3 'quite high'
#> With your arm stretched out, how many fingers or fists would fit between it and the horizon? …
say 4 'three fists'
#> What did it look like? …
say 5 'just a bright dot'
#> null

# The committee reads her account. She puts it 30° up, but the moon was at 6°.
report=$(call $chair GET '/testimony?date=2026-03-20' | jq '.testimony[0]')
echo "$report" | jq -c '.flags, (.as_it_stands.moon.height | {reported, is_within_margin})'
#> ["possible_planet","point_of_light"]
#> {"reported":30,"is_within_margin":false}

# It rules on the account, and decides on the evening.
call $chair POST /testimony/$(echo "$report" | jq -r .id)/rulings \
  "$(echo "$report" | jq '{verdict: "rejected", reason: "It was Venus", basis}')" | jq -r .verdict
#> rejected
call $chair POST /decisions/2026-03-20 '{"outcome": "not_sighted", "reason": "Venus"}' | jq -r .outcome
#> not_sighted
```

A table uses the site's clock, which goes on past midnight, as in `24:40`. Azimuth is in degrees from north.
Tilt, which is optional, is the way that the bright edge faces, clockwise from straight up.

A report has the `answers` word for word, the sky beside them (`as_first_given` and `as_it_stands`), and the
`agreement` with other witnesses. A ruling sends back the report's `basis`, to show which version was read.
A verdict is `accepted` or `rejected`, and an evening is `sighted` or `not_sighted`.

| Who | Routes |
|-|-|
| Anyone | `POST /join`, `POST /login`, `GET /healthz` |
| Anyone signed in | `GET /sites`, `POST /logout`, `POST /password` (`old_password`, `new_password`) |
| A witness | `GET /interviews/:date/:site`, and `POST` to its `/answers` and `/corrections` |
| The astronomer | `PUT /sky/:date/:site` |
| Any staff | `PUT /sites/:site`, `GET /sky/:date/:site?revision=` |
| The committee | `GET /testimony?date=&from=&limit=` (pass a page's `next` as `from`), `GET /testimony/:id`, `POST` to its `/interpretations` and `/rulings`, `GET` and `POST /decisions/:date` |
| Its chair | `GET /staff`, `PUT /staff/:name` (`astronomer`, `committee` or `chair`), `DELETE /staff/:name` |

## Unclear and mistaken answers

The service knows a limited set of English phrases, and some harmless words such as "about" and "I think".
Any other word keeps an answer from being `clear`. NOTES.md has the detailed rules.

A witness can send a **correction**, such as `{"topic": "time", "words": "6:25 pm"}`. Adding `"slip": true`
says that their latest answer was only mistyped. The service takes their word for that, and passes over the
**slip**, but still shows it and flags it if it's late.

A member can send an **interpretation** of an unclear answer, such as one in Urdu, as
`{"basis": …, "interpretations": [{"answer": 3, "meaning": "three fists"}]}`. The sky and the `flags` then
go by that meaning, and `flags_from_own_words` keeps the flags without it.

## Flags

| Flag | Meaning |
|-|-|
| `after_moonset` | Some answer or meaning gives a time after the tabled moonset. |
| `no_table` | The site has no table for that date. |
| `unchecked_time` | The time wasn't given or wasn't understood, or an unclear answer on another topic may be a late time. |
| `outside_table` | The moon's rows don't reach the time. |
| `possible_planet` | A planet was up, and neither the direction nor the height rules it out. |
| `unchecked_planet` | A planet may have been up, but its rows don't reach the time. |
| `point_of_light` | The witness described something with no shape. |
| `changed_answer` | Two clear answers on one topic contradict each other. |
| `inconsistent_answer` | By the table, one clear answer contradicts itself, as "east, where the sun set" does. |
| `incomplete` | A question is still open. |
| `interpreted` | A meaning stands for some answer. |
| `has_slip` | The witness called an answer a slip. |

## Limits

Read the witness's own words before you rule. These examples use the table above.

- **Misread answers.** Some answers are clear but misread, and a clear answer can't be interpreted. The tilt
  "a thin crescent on my left" is taken to face left, "I'm not sure I saw a dot" for a point of light,
  "1 fist, 3 fingers" for 6°, and "00:20 after sunset" for 12:20 am.
- **False alarms.** Some times get a false `after_moonset` that nobody can lift, as "06 20", "6:20, am sure"
  and "6:20 pm on 20/3" do. "12:20 pm" isn't understood.
- **Late times that are missed.** A time in unknown words, such as "midnight", raises only `unchecked_time`,
  and on another topic it raises nothing. The direction "I saw it at 7" is taken for a bearing.
- A moonset isn't checked against the moon's rows, and "left of the sun" is measured from the sunset.
- An account that's far from the moon needn't have a flag, so look at `is_within_margin` too.
- A rejected witness still counts in `agreement`.
- A member can reverse a ruling without having seen it.
- Names that look alike can sign up, and only `witness_id` tells them apart.

## What's proved, and what's only tested

`stet prove` proves the following. It trusts the server library's sign-in and store, and says nothing of a
call that panics.

- An interview's questions and replies are the same whatever the tables, the other witnesses and the
  committee have said.
- Answers are stored and shown word for word. Only their witness can add one or call it a slip.
- Only the committee can add an interpretation, a ruling or a decision, and only an astronomer a table. No
  route can edit or remove those, or an answer. A ruling or an interpretation with an old `basis` is refused.
- Once an answer has been split into words, it's clear only if the service knows them all.
- An account has `after_moonset` exactly when a time that was found in its answers or standing meanings is
  after its latest table's moonset. One with none of `after_moonset`, `unchecked_time` and `no_table` gives a
  clear time that isn't late.
- The sky in a report is interpolated from that table, and never beyond its rows. Given what was understood,
  `is_within_margin`, the two planet flags, `inconsistent_answer` and the counts in `agreement` are exact.

**How words are understood is only tested.** That includes splitting an answer, finding its times, and each
phrase's value and margin. So are which follow-up is asked, that its wording doesn't lead, that no other
route tells a witness anything, `outside_table`, `point_of_light`, `changed_answer`, `incomplete`, and the
order of the flags. So too are who gets a role, who may read what, paging, the JSON, that tables, rulings
and decisions are stored as sent, and surviving crashes and races. The limit of 1,000 interviews is checked at
every change.

`stet test --scripts` runs the tests, and the top of src/main.stet says which code enforces each rule.
