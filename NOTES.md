# Notes

## Open questions about the spec
- **What does the aligner's API look like?** The spec doesn't say. This program assumes one HTTP
  route, which README.md describes. Only src/aligner.stet knows about it.
- **What is a "first anchor"?** Here it's one that was looked for in the whole song. A chorus line
  may become a later anchor, between anchors that leave only one copy of it in the stretch.
- **When does a line "repeat"?** Here, whenever another line has the same letters and digits,
  whatever their case, accents and other marks, spacing, punctuation and emoji.
- **Is a blank line a line?** Nobody sings it, so it can't be timed. An album that has one is
  refused, and the message names it. So one gap between stanzas stops the whole album.
- **Is a heading a line?** Here "[Chorus]" is one that isn't sung. With a heading on each section,
  every line of a song is marked. Headings and blank lines could be passed through untimed, but the
  spec gives every line a time.
- **Does a squeezed stretch "fit"?** An aligner may force lines into a window with a low confidence,
  and not say that they don't fit. Here that costs no anchor. The lines are kept and marked, and so
  are the anchors beside them. Times outside the window, or a 422, cost no anchor either. If the
  real aligner reports misfits in one of these ways, no wrong anchor is ever withdrawn.
- **Can a sure answer be trusted if it fits?** Here it is, so an anchor that's heard in the intro, or
  lines that are squeezed in with a high confidence, are delivered wrong and unmarked. Catching them
  would take a second call for each anchor, or a limit on how fast a line can be sung.
- **How many anchors may a line cost?** Here three, since it may not be sung at all. Where several
  wrong anchors agree, one can outlast that, and stay beside lines that don't fit. They're all marked.
- **How much listening is too much?** Two wrong anchors side by side can't be told from two right
  ones, so doubt passes along a whole run of anchors. A line that isn't sung is surrounded by lines
  that were found one at a time, and its passage can then be a dozen lines or more.
- **When is a line nearly a repeat?** Here, when at least half of it is found in other lines.
  That's a guess. Such a line can't vouch for its neighbors, and is only an anchor, even a first
  one, where there's no better line.

## Rules that must always hold
1. Every line comes back, with its exact text, in its order.
2. Every line has a start and a later end, in whole milliseconds inside the song, and no two lines
   overlap.
3. A line that repeats in the song is never a first anchor.
4. When an anchor is withdrawn, every timing that depended on it goes too, and an answer that was
   still on its way can't bring one back.
5. A guess is never passed off as a timing: each line that the aligner didn't time, or wasn't sure
   of, is marked for a human ear. Nor does a guess vouch for an anchor or a chorus beside it, or
   one of those for the next.
6. The lyrics are delivered at the deadline, whatever the aligner does.

## Other rules
- A song needs at least a millisecond for each line, or the album is refused. It may have no lines.
- An album is refused if it isn't UTF-8, or has an escape for half of a surrogate pair.
- A line isn't tried as an anchor if it has no letters or digits, or if another line in its stretch
  contains it.
- A line that nearly repeats in its stretch is only tried once no other line is left. After a misfit
  it isn't used to divide those lines again, so they may be aligned as a `long_stretch`.
- Where sightings contradict each other, those with the most confidence in total become anchors. The
  others were never anchors, so they aren't listed as withdrawn.
- When a stretch doesn't fit, the anchor that's withdrawn is the one that's been beside more misfits,
  then the less confident one, then the earlier one.
- One line costs at most three anchors. After that, or if the stretch is refused or gets three
  impossible answers, its lines are looked for one at a time. Only then can a withdrawn line become
  an anchor again.
- A timeout, a lost connection, a 408, 429 or 5xx, or a body that isn't JSON is retried until the
  deadline, after waits that grow from 250 ms to 10 s. Retry-After pauses all calls. Each kind of
  trouble is mentioned once on standard error.
- Once each call for a stretch has failed three times, other lines in it are looked for as well.
  So in an outage, each distinctive line may be retried, and not just one line in four.
- Earlier songs go first, so a short deadline leaves whole songs. After three failed calls in a row,
  a song's retries go behind the other songs' questions.
- Untimed lines share the gap between their timed neighbors evenly.
- At the deadline the calls stop, and the lyrics are then written, which takes a moment more. Reading
  the album and choosing a round's anchors aren't interrupted either. For 50,000 lines, all of that
  comes to about half a second at most.
- `--out` can't be the album. If it can't be saved, the lyrics are printed, and the exit code is 3.
- After a signal, the program delivers and then ends by that signal, unless the delivery failed.
