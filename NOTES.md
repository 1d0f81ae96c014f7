# Notes

## Rules that must always hold
1. What I'm asked and shown as a witness depends on my own words alone. It never gives away where the
   moon should have been, what another witness said, or how the committee interpreted me.
2. My first answers are kept word for word, beside any corrections, and nobody can edit them. That goes
   for a slip too. Only I can call my answer a slip, and the committee is always shown that I did.
3. A late time never passes in silence, and no correction, slip or interpretation hides it.
   - A time after the tabled moonset, in words that the service knows, always raises `after_moonset`. No
     harmless word before or after it, and no pause within it, hides it.
   - An answer about the time in unknown words raises `unchecked_time` until it's interpreted. On any
     topic, so does a new answer that isn't clear and would be late if it were given as the time, unless
     it raises `after_moonset`.
   - The flags from my own words stay in the report, and their `after_moonset` is never removed.

   On another topic, a time in unknown words raises nothing, and nor does one that's misread as a clear
   angle. See "Late times that are missed" in README.md's limits.
4. A count of minutes or a date is never mistaken for the hour, except as the rules below on a number with
   no unit and on four digits allow. Some times fall short of this. See "False alarms" in README.md's limits.
5. An answer with a word that the service can't account for is never presented as clear. Nor are two times
   run together into a clear third, unless the same words spell that one time, as "5 to 7" and "six
   thirty-seven" do. Known words can still be misread. See "Misread answers" in README.md's limits.
6. Only the committee can accept, reject or interpret testimony. The service never does, and every
   interpretation is kept under its author's name.
7. The sky that's shown beside an account comes from the astronomer's latest table for its site and
   date, and is never a guess beyond its ends.
8. An account with a time and a table has `unchecked_planet` unless every planet was checked at that
   time, or is excused because its nearest row is more than 1° below the horizon.

## Other rules
The examples have sunset at 18:00 and moonset at 18:50.

**People**
- Anyone who signs up may be a witness. The service can't tell whether two accounts are one person.
- Staff can't testify, and an account that has testified can't be appointed. A witness who is to
  join the staff signs up again.
- Dismissal closes an account, and appointing it again reopens it. Nobody goes back to being a witness.
- A chair can't change their own role. Starting with a new `CHAIR_NAME` adds another chair.
- The astronomer can't read testimony. No account, site, testimony or ruling is ever deleted.

**Interviews**
- A witness has one interview for each site and date, and at most 1,000 in all. It can begin once
  it's noon on that date anywhere, whether or not there's a table.
- Questions are in English. An answer in any language is kept and shown, but only a clear one has an
  `understood_as`.
- An answer has at most 1,000 bytes. Each topic can be corrected ten times, even after a ruling.
- An answer is followed up if it's `vague`, contradicts itself (`conflicting`), or contradicts the last
  clear one on its topic. It's never followed up for being unlikely, or for a contradiction that only the
  table shows, as in "6:45, 10 minutes after sunset". There are at most two follow-ups in a row.
- "I don't know" is `unsure`. It's followed up if it has a word or a sign that isn't harmless, even as a
  correction, but never if it answers a follow-up of any kind. There "low" and "high" aren't harmless, and
  the rest of each topic's list is. So "I don't know the time" and "not sure, a thin crescent" end their
  topics, and "I have no idea" and "no, I can't remember" are followed up once.
- A sign such as "<", "+", "=", "¼" or an emoji counts as a word that can't be accounted for.
- "Not sure" is harmless as a hedge, as in "not sure, maybe west", but not in "I'm not sure it was west".
  "I'm not sure I saw a dot" falls short of this. See "Misread answers" in README.md's limits.
- An answer is understood once, when it's given. A later version of the service doesn't read it again, so
  it keeps any misreading, and gains no follow-up or flag that would need its words read anew. Its witness
  can send the same words again as a correction.

**Clock times**
- An hour from 4 to 11 means pm. "06:40", and 12 to 3, need am or pm. Any morning hour is the morning
  after the date. "12:20 pm" falls short of this. See "False alarms" in README.md's limits.
- A late time in words that aren't known, such as "1½ hours after sunset", "715pm", "19:15:30" or "07:15",
  is followed up and raises `unchecked_time`, but not `after_moonset`.
- A clock time in digits joined by a hyphen or any dash, as in "6-20 pm", is never clear, but is flagged if
  it's late. If the second number could be the next hour, as in "18-19", that hour counts too. A later one
  doesn't, as in "18-20", and nor does the first hour of a range that runs backwards, as in "7 - 6:45".
  Right before "after sunset" or "before sunset" the two numbers are a range of minutes, which is vague,
  even in "5-7". With a pause there, as in "10-12, after sunset", they're a clock time.
- In words, "six - thirty" and "eighteen-nineteen" are read as those digits would be. So is "ten-twelve
  after sunset", where the second number is at most five more. Otherwise "six-thirty" is a clock time.
- "Six oh five" is 6:05. Two digits after a clock time are minutes of the same hour, as in "6:15 or 20",
  unless they're that hour or the next, as in "9:45 or 10". Two digits after an hour and a pause are its
  minutes, as in "6: 20", unless they could be a second hour, as in "6, 10" or "18, 19". Those two kinds
  can be flagged, but aren't clear. "06 20" and "three twenty" fall short of this. See "False alarms".
- Two number words make one number only with just spaces, or just a hyphen with no spaces, between them.
  So "six thirty - seven" is two times. A last digit that can't be a later hour may only have come apart.
  So "six fifty… five" is never clear, and is flagged if 6:55 is late. Likewise "fifty… five minutes after
  sunset" is flagged as 55 minutes, but "twenty… five minutes after sunset" is a range.
- A time can be counted back from any clock time with "before", and from one on the hour with "to", "till"
  or "until". It's late only if the result is. It's clear only with "to" or "before" between minutes and a
  bare hour. With no unit, only 5, 10, 15, 20 and 25 count back, so "6 till 7" names 7 pm.
- No other offset from the clock is worked out. "15 minutes after 6:40 pm" raises only `unchecked_time`,
  and "1/4 to 7" and "6 pm plus 20" are flagged as late.
- "From 5 to 7", "between 5 to 7" and "20 to 21" may be ranges, so they're vague and name their later hour.
  So does "we waited 20 minutes till 7", where an unknown word comes before the minutes.

**Hours and counts of minutes**
- A number with no unit is an hour if it's alone, or if a pause or a harmless word follows it, as in "7 I
  think". Before any other word it may be counting something, as in "with 5 friends", and isn't. So "20 at
  most after sunset" names 8 pm, and "6: 10" and "at ten to" both name 10 pm.
- Before a count, with only a pause between them, such a number is an hour too ("at 7, 20 minutes after
  sunset"), unless the count exceeds it by one ("8, 9 minutes after sunset"), or it's a multiple of five
  that the count exceeds by 5, 10 or 15 ("10, maybe 15 minutes after sunset"). Those answers are vague.
- A time that up to twelve harmless words interrupt, as in "an hour or so after sunset", is read without
  them and can be flagged, but is vague. A number that could be an hour stays one if a new thought may
  follow it, as in "7, just minutes after sunset", "20, after sunset" or "seven, um, ten".
- Minutes that a pause parts from whole hours are added to them, as in "1 hr. 10 mins. after sunset", which
  is vague. After a dash or other harmless words, only minutes under 30 are added, and after "or", "to",
  "sorry", "actually" or "I mean", none are. Two counts that aren't added, as in "half an hour, 25 minutes
  after sunset", are two tries, and the longer can be flagged. From "4 hrs" or "13 hours" up, it's a clock time.
- A range of minutes before or after sunset, joined by "to", "or", a hyphen or "between … and", names
  its two ends and no other time. As with two clock times, it's clear and stands for the first if they're
  at most ten minutes apart, and is otherwise conflicting. "10 or 15 past six" is read the same way.
  With no unit, "15 to 22 after sunset" is vague and names no hour, but "5 to 7 after sunset" is 6:55.
- "Maghrib" is the tabled sunset. "Maghrib plus 20", "sunset + 20" and "sunset minus 20" are minutes from
  it and no hour, but are vague. In "maghrib prayer plus 20", the number is an hour.
- Before "hour" or "hr", "1/2", "1/4" and "3/4" are fractions, as in "1 1/2 hours", and "1/3" isn't. With no
  whole number they're vague before "hours" or "hrs", since "1/2 hours" may mean one or two.

**Dates, and times on another topic**
- A date, written with an English month's name or in numbers as 20/03/2026, names no time, and makes
  its answer vague. It isn't compared with the interview's, and "6:20 pm" on the next day is late.
  "20/3" falls short of this. See "False alarms" in README.md's limits.
- Four digits beside an English month are its year, except after a pause if they don't begin with 20
  ("20 March, 1920"), or before "hrs". Anywhere else they're a time, even in "29 Ramadan 2026".
- An answer on another topic names a time only with a colon, am or pm, "past", "quarter" or "minutes", or
  from the sunset. That time can raise `after_moonset`, but never replaces the answer about the time.
  "At 7", "7 o'clock", "five to seven", and "7:30" about the tilt, can raise only `unchecked_time`, and
  only in an answer that isn't clear. So the height "about 7" raises it, even if it meant degrees.

**Directions, heights and tilts**

Some of these rules give a clear answer that the witness didn't mean. See "Misread answers" in README.md's limits.
- A finger is 2°, a fist or a hand 10°, and a span or a hand span 20°. A height is from the horizon.
  Two measures are added up only with "and" or nothing between them, so "3 fingers (5°)" isn't a sum.
- Beside a place that's given from the sunset, a number up to 180 may be a distance, so it's vague.
- A tilt isn't clear if it gives two places for the horns ("at 2 o'clock and 8 o'clock") or turns a
  likeness ("a U on its side"). In "a thin one" or "like a 7", the number is no tilt or bearing.
- "Points" is the horns after "the", "its", "with" or "had", or before a verb such as "were" or "facing".
  Otherwise it means "pointed" after "side" or "edge", and anywhere else it makes the tilt vague.
- An answer that mentions a crescent, a sliver, a curve, the hilal or the moon is never a point of light.

**Slips**
- Only the interview's latest answer or correction can be retyped, on its own topic. Each topic can have
  one slip, even after a ruling. Retyping is one of the topic's ten corrections, so the tenth can't be
  retyped. Each refusal is a 409.
- The next question is chosen as though the new words had been given in the slip's place, so they answer
  whichever question or follow-up the slip did.
- A slip and its meaning are passed over in `as_first_given`, and bring no flag but `has_slip`,
  `interpreted`, `after_moonset` and `unchecked_time`. A late one is in `answers_after_moonset`.
- A slip about the time that only says "I don't know" doesn't raise `unchecked_time`. Any other that isn't
  clear does, since even a conflicting one may have unknown words in it. So does one in unknown words that
  an earlier version took for "I don't know". That's the only time that a stored answer is read again.

**Comparing**
- Moonset is compared with when the witness says that they saw it, and not with when they sent it in.
- The margin is 10 minutes for a time, 23° for a compass point (12° for one like WSW), 8° for a bearing,
  30° for an hour on the clock face, 45° for a side or a likeness, and 3° plus a quarter for a measured
  angle. "Where the sun set" has 10°, "on the horizon" 3°, "just above" it 4°, "halfway up" 15° and
  "overhead" 20°. Moonset has no margin: its own minute is in time, and the next is late.
- Two witnesses agree on a topic if their latest answers are within the wider of their margins. Only
  those at the same site and date are compared, and the ten closest are named.
- Of a clear answer with several parts, the one with the narrowest margin is set beside the sky, or the
  first if they tie. To compare the parts, the sunset's bearing is taken to the nearest degree.
  "Before sunset" or "after sunset" with no amount isn't a part, and isn't compared. No correction removes
  `inconsistent_answer`, unless it retypes that answer as a slip.
- A planet counts as up from 1° below the horizon. One whose rows don't reach the time has a null `fit`,
  even if it's excused. `possible_planet` and `unchecked_planet` look at the account as first given and
  as it stands, and at no version in between.
- A table has at most 12 planets, and 1,440 rows for each body. Its angles have at most two decimal places.
- Flags are worked out afresh for each report, so a corrected table or a new version of the service can add
  or remove one. A new version alone doesn't set `standing.has_changed_since`.
- A page has from 1 to 100 reports, and 20 unless `limit` is given. One of long interviews may end early.

**Interpretations**
- A member may record what any answer or correction meant, unless it's clear or was taken for a plain
  "I don't know". That goes by its stored reading, even one that an earlier version made.
- A meaning is read once, as a witness's words on that answer's topic would be, so it has at most 1,000
  bytes. It has to be clear, so "west, at seven fifteen" can be interpreted as "west", but not as "west, at
  7:15 pm". A new one replaces the one that stands, and a null one withdraws it.
- An answer can be given ten meanings. Withdrawals don't count, and don't make room for more.
- A request is recorded whole or not at all. One with several faults is refused for the first of these:
  a fault in the list or a missing meaning (400), an answer that speaks for itself (409) or an unclear
  meaning (400) in the order sent, an old `basis` (409), and a withdrawal or meaning too many (409).
- Everyone's agreement goes by the standing meanings too. Replaced and withdrawn meanings stay in
  `interpretations`, and count for nothing. `incomplete` goes by the witness's own words.
- Wherever these notes say that an answer raises `unchecked_time`, it does so while no meaning stands for it.

**Rulings**
- Any one member records a ruling or a decision for the committee, under their own name, with a `reason`
  of 1 to 4,000 bytes. No quorum is counted.
- Witnesses aren't told any outcome, since it hints at the expected answer and they can still correct
  theirs. The committee announces the month itself.
- A ruling or an interpretation gets 409 if the account, its interpretations or the table have changed
  since its `basis`. A `basis` with no `interpretations` means 0. A later change leaves the verdict and
  the flags that it was made with standing, and sets `standing.has_changed_since`.
- The committee may accept a flagged account, and decide on an evening whatever its rulings are. The
  last ruling or decision stands, and the earlier ones are kept.
