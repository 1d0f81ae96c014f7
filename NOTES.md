# Notes

## Open questions
- **Does "reported after the tabled moonset" mean when it was seen, or when it was sent in?** It's
  taken as when the witness says that they saw it. Honest reports often arrive after moonset.
- **Who may be a witness?** Anyone who signs up. The service can't tell whether two accounts are one
  person, so the committee has to know its witnesses by other means.
- **How does the committee reach a decision?** Outside the service. Any one member records it, under
  their own name, and no quorum is counted.
- **May witnesses learn the outcome?** Not from this service, since a ruling hints at the expected
  answer, and they can still correct theirs. The committee announces the month itself.
- **Which languages?** Questions are in English, and only English answers are understood. An answer
  in any language is kept, and shown to the committee.

## Rules that must always hold
1. Nothing that I'm asked or shown as a witness gives away where the moon should have been.
2. Nothing that I'm asked or shown as a witness gives away what another witness said.
3. My first answers are kept word for word, beside any corrections, and nobody can edit them.
4. A sighting after the tabled moonset is always flagged, even if the time is corrected later.
5. Only the committee can accept or reject testimony. The service never does.
6. The sky that's shown beside an account comes from the astronomer's table, and is never a guess
   beyond its ends.
