# Crescent Witness Interview

An HTTP service that takes moon sighting testimony without leading the witness. It sets each account
beside the astronomer's tables, flags what needs a closer look, and records what the committee decides.

## Running it

    stet build
    CHAIR_NAME=chair CHAIR_PASSWORD='a long password' tmp/main

It listens on 127.0.0.1:8080 (`HOST`, `PORT`) and keeps its data in data/ (`DATA`). The two settings
above make the first account, the committee's chair. This goes through one evening, with curl and jq:

```sh
call() { curl -s -X "$2" "127.0.0.1:8080$3" ${1:+-H "Authorization: Bearer $1"} ${4:+--json "$4"}; }
token() { call '' POST "$1" '{"name": "'$2'", "password": "a long password"}' | jq -r .token; }
chair=$(token /login chair) falak=$(token /join falak) amina=$(token /join amina)

# The chair appoints an astronomer, who adds a site and its table.
call $chair PUT /staff/falak '{"role": "astronomer"}'
call $falak PUT /sites/hill '{"name": "Signal Hill"}'
call $falak PUT /sky/2026-03-20/hill '{
  "sunset": "18:00", "sunset_azimuth": 270, "moonset": "18:50",
  "moon": [{"time": "18:00", "azimuth": 260, "altitude": 10, "tilt": 150},
           {"time": "19:00", "azimuth": 266, "altitude": -2, "tilt": 156}],
  "planets": [{"name": "Venus", "positions": [
           {"time": "18:00", "azimuth": 225, "altitude": 34},
           {"time": "21:00", "azimuth": 243, "altitude": -2}]}]}'

# A witness answers. Each reply has the next question, and her second is a follow-up.
interview=/interviews/2026-03-20/hill
call $amina GET $interview
call $amina POST $interview/answers '{"question": 1, "words": "a while after maghrib"}'
call $amina POST $interview/answers '{"question": 2, "words": "five to seven"}'
call $amina POST $interview/answers '{"question": 3, "words": "southeast"}'

# That was a slip of the finger, so she retypes it. Later she makes an ordinary correction.
call $amina POST $interview/corrections '{"topic": "direction", "words": "southwest", "slip": true}'
call $amina POST $interview/answers '{"question": 5, "words": "two fists and a half"}'
call $amina POST $interview/answers '{"question": 6, "words": "just a bright dot"}'
call $amina POST $interview/corrections '{"topic": "time", "words": "nearer 6:45"}'

# The committee reads her account, and records what her first answer meant. The reply is the new report.
report=$(call $chair GET '/testimony?date=2026-03-20' | jq '.testimony[0]')
report=$(call $chair POST /testimony/$(echo "$report" | jq -r .id)/interpretations \
  "$(echo "$report" | jq '{basis, interpretations: [{answer: 1, meaning: "50 minutes after sunset"}]}')")
echo "$report" | jq '{flags, flags_from_own_words, interpretations}'

# It rules on the account, and decides on the evening.
call $chair POST /testimony/$(echo "$report" | jq -r .id)/rulings \
  "$(echo "$report" | jq '{verdict: "rejected", reason: "It was Venus", basis}')"
call $chair POST /decisions/2026-03-20 '{"outcome": "not_sighted", "reason": "No sound report"}'
```

## Routes

| Who | Routes |
|-|-|
| Anyone | `POST /join` (as a witness), `POST /login`, `GET /healthz` |
| Anyone signed in | `GET /sites`, `POST /logout`, `POST /password` with `old_password` and `new_password` |
| A witness | `GET /interviews/:date/:site`, and `POST` to its `/answers` and `/corrections` |
| The astronomer | `PUT /sky/:date/:site` |
| The astronomer or the committee | `PUT /sites/:site`, `GET /sky/:date/:site?revision=` |
| The committee | `GET /testimony?date=&from=&limit=`, `GET /testimony/:id`, `POST` to its `/interpretations` and `/rulings`, `GET` and `POST /decisions/:date` |
| Its chair | `GET /staff`, `PUT /staff/:name` (`astronomer`, `committee` or `chair`), `DELETE /staff/:name` |

**A table's** times are the site's own clock times, and go on past midnight, as in `24:40`. Angles are
degrees, with up to two places. Azimuth goes clockwise from north. Tilt, which is optional, is the way
that the middle of the bright edge faces, clockwise from straight up.

**A report** has the `answers` word for word, the sky beside them (`as_first_given` and
`as_it_stands`), the `agreement` with other witnesses at that site, and the `rulings`. A verdict is
`accepted` or `rejected`, and an evening is `sighted` or `not_sighted`. Pass a page's `next` as `from`.

**A slip** is an answer or a correction that was mistyped. The witness says so by sending a correction on
its topic with `"slip": true`, before they send anything else. Each topic can have one. Otherwise the
reply is 409. The new words are one of the topic's ten corrections, and the next question is chosen as
though they'd been given in the slip's place. **The service takes the witness's word that it was a slip.**
It can't tell one from a change of mind, even after a ruling, so the slip stays in `answers` with
`is_slip` true, and the account has `has_slip`.

A slip, and any meaning that it's given, is passed over in `as_first_given` and in the flags, except that
it still raises `after_moonset` and `unchecked_time`. So "6:02 pm", retyped as "6:20 pm", leaves just
`has_slip`, but "7:20 pm" is still late, and "6:2p pm" is unchecked until it's interpreted.

**An interpretation** says what an unclear answer meant, such as one in Urdu. Send the report's `basis`,
and for each `answer`, by its number, a `meaning` in words that are clear on that answer's topic. A new
meaning replaces the one that stands, up to ten in all, and a null one withdraws it. An answer that's
clear, or a plain "I don't know", can't be interpreted. A request is recorded whole or not at all.

The sky, the flags and everyone's `agreement` are then worked out as though the witness had given each
standing meaning in place of that answer. But an answer whose own words are late stays late, and
`incomplete` goes by their own words. `answers` is unchanged, `flags_from_own_words` has the flags with no
interpretation, and `interpretations` lists every meaning and withdrawal. The witness sees none of this.

| Flag | Meaning |
|-|-|
| `after_moonset` | Some answer, even one that was corrected, is a slip or is on another topic, or its standing meaning, gives a time after the tabled moonset. See "Limits" below |
| `unchecked_time` | Some answer about the time gave none, or wasn't fully understood. Or an unclear answer on another topic would be late if it were the time, and isn't `after_moonset` itself. Read it yourself. It goes once every answer behind it has a meaning. A slip counts, unless it only says "I don't know" |
| `no_table`, `outside_table` | There's no table, or the moon's rows don't reach the time |
| `possible_planet` | A planet was up, and neither the direction nor the height rules it out |
| `unchecked_planet` | A planet's rows don't reach the time, and the nearest one doesn't put it more than 1° below the horizon |
| `point_of_light` | The witness described something with no shape |
| `changed_answer` | Two clear answers on one topic contradict each other |
| `inconsistent_answer` | By the table, two parts of one clear answer are further apart than the wider of their margins, as in "east, where the sun set". No correction removes it, unless it retypes that answer as a slip |
| `incomplete` | A question is still open |
| `interpreted` | A meaning stands for some answer |
| `has_slip` | The witness called one of their answers a slip |

## What it understands

The service knows a limited set of English phrases, and doesn't guess at the rest. An answer is `clear`
only if every word in it is part of one of those, or is on a list of harmless words for its topic, such
as "about", "I think it was" and "thin". The lists are in src/language. Any other word makes it `vague`,
even if a person would find it plain, as with "6:20 pm, from the roof". It then has no `understood_as`
and gets a follow-up, and a late time that's found in it is still flagged. A time that's interrupted, as
in "an hour or so after sunset", is found too, but is vague.
An answer that contradicts itself is `conflicting`. If only the table shows that, as in "6:45, 10 minutes
after sunset", it stays clear, since a follow-up would give the table away, and only the committee sees
`inconsistent_answer`.

"I don't know" is `unsure`, and is never followed up. With any word that isn't harmless, as in "I don't
know exactly, just after maghrib" or "not sure, quite low", it's still `unsure`, but gets the follow-up
that a vague answer gets, unless it was itself the answer to a follow-up.

On another topic, the words can't settle whether "west, at seven fifteen" gives a time or an angle. So an
answer there that isn't clear raises `unchecked_time` if the same words, given as the time, would be after
moonset, until that answer is interpreted. No later answer removes the flag. This sometimes catches an
honest angle, such as the height "about 7", from a witness who meant degrees. A clear one, such as "bright
edge at 7 o'clock", never does.

### Limits
These examples use the table above. Where one raises `unchecked_time`, that's until it's interpreted.
- **A meaning covers only its answer's topic,** so a late time inside another topic's answer has to go in
  the ruling's reason. "West, at seven fifteen" can be interpreted as "west", which takes `unchecked_time`
  out of `flags`, but not as "west, at 7:15 pm".
- **A late time in words that aren't known,** such as "an hour and a quarter after sunset", "715pm" or
  "midnight", raises `unchecked_time`, but not `after_moonset`. On another topic, as in "west, at
  midnight", it raises neither.
- **A number with no unit** is an hour if it's alone, or a pause or a harmless word follows it. So "about
  20", "20 at most after sunset" and "6: 10" are flagged as late, whatever was meant. Before any other
  word it isn't, so "7 outside the mosque" raises only `unchecked_time`. So does "10, maybe 15 minutes
  after sunset", where it's taken for a first try at the count.
- **A clock time in digits with a hyphen or a dash** is never clear, so "6-20 pm" is followed up and raises
  `unchecked_time`. It's late by its clock time, or by the next hour in "18-19". No later hour counts, so
  "between 18-20 hrs" isn't `after_moonset`. Right before "after sunset" it's a range of minutes, so neither
  is "7-20 after sunset". With a pause there, as in "10-12, after sunset", it's a clock time, and is late.
- **Two numbers that spell one time are that time.** "Six thirty-seven", "six-ten" and "5 to 7" are clear,
  even if two times were meant. "From 5 to 7" is vague, and names 7 pm, even if it meant 6:55.
- **A number one below a count of minutes** is a first try at it. So "at 7, 8 minutes after sunset" raises
  only `unchecked_time`, though "at 7 pm, 8 minutes after sunset" is late. The first hour of a range that
  runs backwards, as in "7 - 6:45", isn't found either.
- **A pause after the hour** is taken to join it to the minutes, so "an hour, 45 minutes after sunset" is
  19:45, even if it was two tries. "An hour - 45 minutes" and "an hour, maybe 45 minutes" are two tries.
  "4 hrs, 10 minutes after sunset" starts with 4 pm, and isn't late. Likewise "six fifty… five" is flagged
  for 6:55, but "twenty… five minutes after sunset" is a range.
- **Only some offsets are worked out,** and the others can still be flagged as late by mistake, as "1/3 hour
  after sunset", "1/4 to 7", "12 till 7", "6 pm plus 20" and "maghrib prayer plus 20" are. "Quarter to 7:00",
  "10 till 7", "maghrib plus 20" and "1/2 hours after sunset" are in time, but are followed up. "15 minutes
  after 6:40 pm" raises only `unchecked_time`.
- **"Points"** is clear after "side" or "edge", and where it can only be the horns, as in "the points were
  up". So "points up" and "the crescent points down" are followed up.
- **Four digits** are a time, unless they're the year of an English month. So "6:20 pm on 29 Ramadan
  2026" is flagged as late, for 20:26, and so is "20 March, 1920".
- **An answer with a date in it is vague.** "6:20 pm on 20 March 2026" is followed up, and raises
  `unchecked_time`. The date isn't compared with the interview's.
- **"Before sunset" or "after sunset" with no amount isn't compared,** so "6:20 pm, before sunset" doesn't
  raise `inconsistent_answer`.
- **A stored answer isn't read again.** If an earlier version took "west, at seven fifteen" with no flag,
  "not sure, quite low" for a plain "I don't know", or "bright side points down" for up, that stands, and the
  last two can't be interpreted. Their witness can send the words again as a correction.
  A report's flags are worked out afresh from the stored readings, so an old account can gain
  `unchecked_planet` or `inconsistent_answer`. That alone doesn't set `standing.has_changed_since`, and a
  ruling keeps the flags that it was made with. The one exception is a slip about the time that was taken
  for a plain "I don't know". It stops raising `unchecked_time` only if this version reads it that way too.

## What's proved, and what's tested

The proofs trust the server library's sign-in and store, and say nothing of a call that panics. Those
about a reply end at the value that's handed to the library. That each route sends that value, and the
JSON on the way in and out, are only tested. So is who gets a role: the proofs say what the committee or
an astronomer may do, and not that only a chair appoints them.

**Not leading the witness.** The questions and replies of an interview are proved to be the same
whatever the tables, the other witnesses and the committee have said, interpretations included. That the
fixed wording is neutral is a judgment, with a test for leading words. That no other route tells a witness
anything is only tested.

**Keeping their words.** It's proved that:
- No route can edit or remove a stored answer, and only its witness can add one.
- An answer or a correction that's recorded adds exactly the words in the request, to the interview for
  the date and site in its path, and changes no other interview.
- Whichever route adds an answer, its stored reading is the one made from those words for its topic.
- The witness and the committee are shown every stored answer, in order and word for word, with its
  stored clarity. Only a clear one has an `understood_as`, whose wording is only tested.

**Stray words.** It's proved that a clear answer has only signs and words that the service knows: numbers,
the words of its topic's phrases, harmless wordings and "not sure". Splitting an answer into those words,
which also rewrites synonyms, number words, fractions, abbreviations and dates, is only tested. So are which
words count as a compass point or a hand measure, and that "not sure" passes only as a hedge.

**Nothing proves that known words are taken as the witness meant them,** and the proofs below start from
what the service took them to mean. So read the witness's own words before a ruling turns on a flag or an
`understood_as`. REVIEWS.md lists the misreadings that have been found, and says which are fixed.

**Moonset.** It's proved that:
- A report, alone or in a page, is made from the stored account that it names, its interpretations, and
  the table that was last stored for its own site and date. So are the flags that a ruling is made with.
- An account is flagged `after_moonset` exactly when a time that was found in one of its answers or
  standing meanings is after that table's moonset, and `answers_after_moonset` names just those answers.
- An account with none of `after_moonset`, `unchecked_time` and `no_table` gives a time, and no time that
  was found in it is late. Each of its answers about the time is clear, has a standing meaning, or is a
  slip that was taken for a plain "I don't know".
- A new answer that isn't clear, and whose words would be late if they were given as the time, raises
  `after_moonset` or `unchecked_time`, whichever question it answers, until it's interpreted. That no
  other answer on another topic raises `unchecked_time` is only tested.

Finding the times in a witness's words is only tested. The tests put every harmless wording before and
after each kind of time, and most of them inside it. They also draw times that come with another topic,
and ranges, dates and a clock time's minutes, which mustn't be taken for the hour. They put signs between
two times, which mustn't become a clear third, and pauses inside late ones. They set fractions of an hour,
and times that are counted from another, against a moonset at their own minute and one just before it.
"Limits", above, has the cases that the words leave open.

**The sky.** It's proved that each position in a report is the table's at the time shown, and that a body
has one exactly from its first row to its last. That's a row itself, or its altitude, azimuth and tilt
are in proportion to the time between the rows on either side, to within 0.01°, the short way round. It
then has a tilt only if both rows do. That a table is stored as the astronomer sent it is only tested.

**Comparing.** With each standing meaning in place of its answer, it's proved that:
- `as_first_given` uses the first clear answer on each topic that isn't a slip, and `as_it_stands` the
  last answer. What's measured from the sunset is turned into the right time or bearing.
- `is_within_margin` is true exactly when the tabled angle is within the answer's margin.
- `possible_planet` is raised exactly when, in either of those, a planet was up and neither the direction
  nor the height rules it out.
- `unchecked_planet` is raised exactly when either of those has a time at which some planet has no
  position, unless that planet's nearest row is more than 1° below the horizon.
- `inconsistent_answer` is raised exactly when there's a table, and by it two parts that were found in
  one clear answer, other than a slip, differ, as two witnesses' answers would.
- A witness is compared only with the others at their site on their date. The counts of who agrees and
  who differs are exact, and so are the topics beside each name.

The value and the margin that a phrase is given are only tested, each margin at its edge. So are which
part is used when an answer has several, `off_by`, `is_closer_than_moon`, and which ten are closest.

**Slips.** It's proved that:
- A request that's recorded makes the answer before it a slip exactly when it's a correction with `slip`
  true. Only that witness can do so, and no route can undo it. What's said under "Moonset" covers slips.
- The interview takes a retyping exactly when its latest answer is on that topic, and the topic has had no
  slip and fewer than ten corrections.
- The witness and the committee are shown `is_slip` on just those answers, and both lists of flags have
  `has_slip` exactly when the account has one, whatever is interpreted.
- In an account with no slip, no answer is passed over or replaced when the next question is chosen.

It's only tested that the next question, `changed_answer`, `point_of_light` and `outside_table` are as
though the new words had been given in the slip's place. That test draws interviews with slips, and
compares each with the same one typed right. That an account with no slip gets the same questions, sky
and flags as it did before slips were allowed is only tested too, as is the status of each refusal.

**Interpretations.** It's proved that:
- Whichever route adds one, it's the committee's and is under the caller's own name. No route can edit or
  remove one, and a report lists them all, in order and word for word.
- A meaning is allowed only if it's clear, and its answer is neither clear nor a plain "I don't know". It's
  read just as the witness's own words would have been.
- Allowed meanings are then recorded exactly when the `basis` is current, each withdrawal has a
  meaning to withdraw, and none is an answer's eleventh. All of them are added, to that account alone.
- Only an answer's last meaning counts, and none does after a withdrawal. The flags are those of the
  account with its meanings in place, but for `incomplete` and `after_moonset` from the witness's own
  words. `interpreted` is raised exactly when a meaning stands.
- `flags_from_own_words` doesn't depend on any interpretation, and is the same as `flags` if none stands.

It's only tested that every sound list of meanings is allowed, that one naming an answer twice isn't, that
the route records the ones that were allowed, and which status each refusal has.

**Rulings.** It's proved that only the committee can add a ruling or a decision, only an astronomer a
table, and that no route can edit or remove any of those. A ruling is refused if its `basis` is out of date.
That a ruling or a decision is stored as it was sent, and is shown afterwards, is only tested.

**Checked at run time.** The limit of 1,000 interviews is checked at every change, and isn't proved. The
proved rules on who may add, edit or remove a stored row are checked there too.

**Also only tested:** which follow-up is asked, `outside_table`, `point_of_light`, `changed_answer` and
`incomplete`, which accounts are on a page, that each is shown under its witness's name, who may read
what, and surviving crashes and races.
