# Notes

## Open questions about the spec
- **What does the aligner's API look like?** The spec doesn't say. This program assumes one HTTP
  route, which README.md describes. Only src/aligner.stet knows about it.
- **What is a "first anchor"?** Here it's one that was looked for in the whole song. A chorus line
  may become a later anchor, between anchors that leave only one copy of it in the stretch.
- **When does a line "repeat"?** Here, whenever another line has the same letters and digits,
  whatever their case, spacing and punctuation.
- **Is a blank line a line?** Nobody sings it, so it can't be timed. An album that has one is
  refused, and the message names it.

## Rules that must always hold
1. Every line comes back, with its exact text, in its order.
2. Every line has a start and a later end, in whole milliseconds inside the song, and no two lines
   overlap.
3. A line that repeats in the song is never a first anchor.
4. When an anchor is withdrawn, every timing that depended on it goes too, and an answer that was
   still on its way can't bring one back.
5. A guess is never passed off as a timing: each line that the aligner didn't time, or wasn't sure
   of, is marked for a human ear.
6. The lyrics are delivered at the deadline, whatever the aligner does.
