# Reviews

Since these were written, the first review's bugs 1 to 4 and the second's bugs 1 and 6 have been fixed, for
new answers. The question about a mistyped time is settled: a slip keeps its flags.

## 2027-01-07, after the ticket on slips

All of this was seen over HTTP, in the built program. The table is the one in README.md: sunset is at
18:00 and moonset at 18:50. Topics that aren't named were answered with "6:20 pm", "west", "three fingers"
and "like a smile".

**What was tried:** about 550 everyday answers across the four topics, and 20,000 drawn ones (no panic);
slips of clear, late, garbled and unsure answers; twelve routes as a stranger, a witness, the astronomer
and the chair; twelve callers at once on an answer, a slip, a correction and an interpretation; a kill and
a restart; paging; dates from the year 0 to 9999; and the largest table, and the longest interview with
ten meanings for each answer. All of the bugs are in how words are read.

### Bugs, worst first

1. **"The bright side points down" is read as the opposite, and called clear.**
   - Input: the tilt "the bright edge points to 5 o'clock". Also "bright side points down", "the bright
     side points to the right" and "the curve points down".
   - Right: a bright edge at 150°, which fits the moon's 152°, or else a follow-up. It's a direct answer to
     "which way did that face?", and "bright side pointing down" and "pointed down" are read correctly.
   - Seen: `clear`, at 330°, with `off_by` 178 and `is_within_margin` false. The others are 180° out too.
     So a truthful witness is shown as contradicting the sky. There's no follow-up or flag, and the
     committee can't interpret the answer (409 `speaks_for_itself`). A member's meaning in these words is
     reversed in the same way.

2. **Half an hour after sunset, written "1/2 hour", is flagged as after moonset for good.**
   - Input: the time "1/2 hour after sunset", and then "half an hour after sunset" for the follow-up. Also
     "1/4 hour after sunset", "3/4 hour after sunset" and "1/2 an hour after maghrib".
   - Right: no `after_moonset`, since these are 18:15 to 18:45. Words that aren't known should raise just
     `unchecked_time`. "½ hour after sunset" is read as 30 minutes, and no listed limit covers fractions.
   - Seen: `after_moonset`, with answer 1 in `answers_after_moonset`. It stays after the committee
     interprets that answer as "half an hour after sunset".
   - "Quarter to 7:00", "20 minutes before 7:00 pm" and "half an hour before 7" are flagged as late too.

3. **A range with a hyphen is read as one clock time, and called clear.**
   - Input: the time "between 18-19 hrs".
   - Right: a follow-up and `after_moonset`, as "between 18 and 19" gets, since 19:00 is late (rule 4).
   - Seen: `clear`, "6:19 pm", with no follow-up and no flag. It can't be interpreted.
   - Input: the time "10-12 after sunset", "8-10 after sunset" or "15-22 after sunset".
   - Right: vague, and no hour. NOTES.md says that a range of minutes may be joined by a hyphen, and that
     with no unit "15 to 22 after sunset" is vague and names no hour.
   - Seen: `clear`, as 10:12 pm, 8:10 pm and 3:22 pm. The first two raise `after_moonset`.

4. **A full stop or a comma after the hour hides a late time.**
   - Input: the time "1 hr. 10 mins. after sunset" or "an hour, ten minutes after sunset". Or the direction
     "west, 1 hr. 10 mins. after sunset", and then "west" for the follow-up.
   - Right: `after_moonset`, for 19:10. Every word is known (rule 4), a time that's interrupted is to be read
     whole, and "1 hr 10 min after sunset" is flagged.
   - Seen: as the time, only `unchecked_time`. In the direction, the finished account has no flag at all.

5. **"I'm not sure I saw …" is taken as a clear statement.**
   - Input: the direction "I'm not sure I was facing west", the time "I'm not sure I saw it at 6:20", or the
     tilt "I'm not sure I saw a dot".
   - Right: not clear, and followed up. NOTES.md says that "not sure" is harmless as a hedge, but not in
     "I'm not sure it was west", which is indeed vague.
   - Seen: each is `clear`, with no follow-up, and the last raises `point_of_light`.

### For the owner to decide

These follow README.md or NOTES.md, or aren't covered by them, but could hurt someone.

- **A mistyped time still marks an honest witness.** "7:20 pm", retyped as "6:20 pm", keeps `after_moonset`
  for good, and "6:2p pm" keeps `unchecked_time` until it's interpreted. This is NOTES.md's open question.
- **A late time on another topic can pass with no flag.** The direction "west, at midnight" raises nothing.
  The tilt "a smile, I saw it at 7 o'clock" is a clear bright edge at 210°, and the direction "I saw it at
  7" is a clear bearing of 7°. Interpreting "west, at seven fifteen" as "west" leaves just `interpreted`.
- **A false `after_moonset` can never be lifted,** even by the committee. Besides bug 2 and the README's
  limits, a short date raises one: "6:20 pm on 20/3".
- **A clear answer that was misread can't be interpreted,** so only the ruling's reason can put bugs 1, 3
  and 5 right. Answers that are already stored will keep those readings after a fix.
- **A planet in a middle version isn't flagged.** An account corrected to "southwest" and "three fists",
  which is Venus, and then to "three fingers", has just `changed_answer`.
- **A point of light in an unclear answer isn't flagged.** The tilt "a dot or a star near it", followed by
  "like a smile", leaves no flag.
- **A moonset isn't checked against the moon's rows.** A table with the moonset "30:50" is taken, though its
  moon is down by 19:00. "7:20 pm" then has `outside_table`, but not `after_moonset`.
- **Names that look alike can sign up.** "аmina", with a Cyrillic first letter, joined beside "amina". The
  committee can tell the two apart only by `witness_id`.

## 2027-01-07, a second review of the same code

This looked where the review above didn't, and repeats none of its findings. It was done in the same way,
with the same table and the same answers for topics that aren't named.

**What was tried, with nothing wrong:** data written by three earlier versions and opened by this one, and
going back (refused, with a reason); a data file that's cut short, overwritten or removed, and a second
server on the same data (each refused); 5,000 witnesses at one site, paged through; 100 of the largest
tables and 100 of the longest interviews (no page took over 0.1 s); the 1,001st interview; an appointment
racing a first answer, a table racing a ruling, and two chairs dismissing each other; old tokens after a
dismissal or a new password; repeats with an idempotency key; control characters in answers; and malformed
tables. About 500 more answers were tried, some at sites with sunset at 15:00 or 23:30. The bugs are again
all in how words are read.

### Bugs, worst first

1. **Two times in words are run together, which hides a late one.**
   - Input: the time "six thirty - seven", "between six thirty - seven", "six thirty… seven" (with the one
     character "…") or "six thirty (seven maybe)".
   - Right: a follow-up and `after_moonset`, since 19:00 is late (rule 4). "6:30 - 7", "six thirty to
     seven" and "six thirty... seven" all get both.
   - Seen: `clear`, as "6:37 pm", which the witness never said. There's no follow-up and no flag at all, and
     the committee can't interpret it (409 `speaks_for_itself`).

2. **A tilt that describes both sides is read as neither, and called clear.**
   - Input: the tilt "horns up and the right side was lit", or "dark on the left and the bottom was bright".
   - Right: a bright edge between the right and the bottom, which fits the moon's 152°, or else a follow-up,
     as the first gets with a comma before "and".
   - Seen: `clear`, at 225° and 45°, with `off_by` 73 and 107 and `is_within_margin` false. So a truthful
     witness is shown as contradicting the sky, with no follow-up or flag.

3. **Words that aren't about the bright edge are taken for the way that it faced.**
   - Input: the tilt "Right, a thin crescent", "a thin crescent right up in the sky", "a thin crescent on my
     left" or "the moon was up".
   - Right: vague, and followed up, as "a thin crescent" is. None of them says which way the edge faced.
   - Seen: `clear`, at 90°, 90°, 270° and 0°, each outside its margin, with no follow-up.
   - "A crescent curved upwards", which is how people describe a smile, is a clear 0°, with `off_by` 152.

4. **Minutes are taken for the hour, so a sighting in good time is `after_moonset` for good.**
   - Input: with sunset at 15:00 and moonset at 16:10, the time "three twenty", and then "3:20 pm" for the
     follow-up. Also "3 20", "three ten" and "three oh five", and with the usual table "06 20".
   - Right: a follow-up and just `unchecked_time`, as "3:20", "three fifteen" and "06:20" get. README.md
     says that a clock time's minutes mustn't be taken for the hour.
   - Seen: `after_moonset` as well. It stays after the committee interprets "three twenty" as "3:20 pm".

5. **Two more ways of giving 18:20 are flagged as late.**
   - Input: the time "00:20 after sunset" or "00:20 hrs after sunset", or "6:20, am sure".
   - Right: 18:20 or a follow-up, and no `after_moonset`. "0:20 after sunset" raises just `unchecked_time`,
     and "6:20, I am sure" is clear.
   - Seen: the first two are `clear`, as "12:20 am", with `after_moonset` and `outside_table`, and can't be
     interpreted. The last is vague, with an `after_moonset` that stays after it's interpreted as "6:20 pm".

6. **"Between 5 to 6 pm" is a clear 5:55 pm.**
   - Input: the time "between 5 to 6 pm", "from 5 to 6 pm" or "between 5 to 7 pm".
   - Right: a follow-up, as "between 5 and 6 pm" gets. After "between" or "from", it can only be a range.
   - Seen: `clear`, as 5:55 pm, 5:55 pm and 6:55 pm, with no follow-up.

7. **No time from 12:00 pm to 12:59 pm is understood.**
   - Input: the time "12:20 pm", "12 pm" or "12:20 in the afternoon", for a sighting by day.
   - Right: clear. NOTES.md says that 12 to 3 need am or pm, and "1:20 pm" and "12:20 am" are clear.
   - Seen: vague. A witness who keeps to "12:20 pm" is twice asked for the time "with am or pm", and the
     account has `unchecked_time`. As a member's meaning, "12:20 pm" gets 400 `unclear_meaning`.

### For the owner to decide

- **A comma can turn a height that misses the moon into one that fits.** "1 fist 3 fingers" is 16°, but
  "1 fist, 3 fingers" is a clear 6°, with `off_by` 0. NOTES.md says that those aren't added up.
- **"Left of the sun" is measured from where the sun set,** even for a sighting at 1 pm, when the sun was
  far from there. The follow-up on the direction offers both wordings, and a table has no rows for the sun.
- **An account that's nowhere near the moon has no flag.** "East", "overhead" and "like a rainbow" leave
  `flags` empty, so a member who goes by the flags has to look at `is_within_margin` too.
- **A rejected witness still backs the others up.** They're counted and named in `agreement`, with no sign
  there that they were rejected.
- **One member can reverse another's ruling without having seen it.** `basis` doesn't count rulings, so
  "rejected" and then "accepted" on the same `basis` both get 201, and the second stands. A reason may be
  a single space, and an evening in 2062 can already be decided.
- **A late time that's counted from a clock time isn't found.** "15 minutes after 6:40 pm" and "an hour
  after 6 pm" raise only `unchecked_time`, and "west, 15 minutes after 6:40 pm" raises nothing.
