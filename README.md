# pin-lyrics

Gives every line of an album's lyrics a start and an end time, through an outside aligner that's
good on short stretches but confuses one chorus with another.

It first locates distinctive lines, the *anchors*, which divide each song into stretches. Long
stretches are divided again, and short ones are aligned, several at once and across songs. If a
stretch doesn't fit between its anchors, one of them is withdrawn, along with everything that was
timed from it. When it's done, or at the deadline, it delivers every line, and marks the passages
that need a human ear.

## Running it

    stet build    # writes tmp/main
    python3 demo/aligner.py demo/album.json 8731 &    # a stand-in, which stops after ten minutes
    ALIGNER_URL=http://127.0.0.1:8731 tmp/main demo/album.json --deadline 30s --out tmp/timed.json

In the demo, the first song recovers from a wrong anchor, and the second has a line that isn't sung.

| Option or variable | Meaning | Default |
|-|-|-|
| `ALIGNER_URL` | where the aligner is | required |
| `ALIGNER_TOKEN` | a bearer token for it | none |
| `--out FILE` | where to save the timed lyrics | standard output |
| `--deadline TIME` | how long the run may take | `5m` |
| `--call-timeout TIME` | how long one call may take | `20s` |
| `--jobs N` | how many calls may be open at once | `8` |

It exits with 0 if nothing needs review, 1 if the lyrics were delivered with passages to review, 2
if it couldn't start, and 3 if they couldn't be written. Ctrl-C or SIGTERM delivers what's been
found so far.

## The album and the timed lyrics

    {"title": "Harbor Lights Out", "songs": [
      {"title": "Foghorn", "audio": "harbor/02.wav", "duration_ms": 80000,
       "lines": ["One long note across the bay", "Two for the ones who stayed"]}]}

`audio` is the name by which the aligner knows the recording. In the output, each song has:
- `lines`, each with its `text`, `start_ms`, `end_ms`, a `source` (`anchor`, `aligned` or
  `estimated`) and, if someone should listen to it, a `review` reason.
- `passages_to_review`: each run of marked lines, with its `first_line`, `last_line`, times and
  `reasons`. Lines are numbered from 1.
- `withdrawn_anchors`: the lines whose anchors were withdrawn along the way.

| Reason | Meaning |
|-|-|
| `out_of_time` | Estimated: there was no answer by the deadline. |
| `no_fit` | Estimated: the aligner couldn't find it. It may not be sung as written. |
| `bad_answer` | Estimated: the aligner kept giving impossible times. |
| `refused` | Estimated: the call was refused, as for an unknown recording or a wrong token. |
| `low_confidence` | The aligner's confidence was under 60. |
| `long_stretch` | It was aligned among more than 8 lines, with no anchor to divide them. |
| `unconfirmed` | It may have been heard in the wrong place, and its neighbors can't vouch for it. See below. |

A line has a *twin* if it repeats, or if at least half of it is found in other lines, as in a chorus
with words changed or added. What counts is how they begin and end, and any run of six letters. A line
is *mistakable* if it has a twin, or was sought alone, as an anchor is. A mistakable line is
`unconfirmed` if only mistakable lines lie between it and a line with another reason. So is a line
with a twin that depends on an anchor that's marked.

## The aligner's API

`POST /align` asks where some lines are sung, in order, inside a window. An anchor is located by
sending one line.

    {"audio": "harbor/02.wav", "from_ms": 0, "to_ms": 80000, "lines": ["Sing it low"]}

The answer is `{"fits": false}`, or has an item for each line, with a confidence from 0 to 100:

    {"fits": true, "lines": [{"start_ms": 39996, "end_ms": 45328, "confidence": 92}]}

## What's proved, and what's tested

### Proved
These hold whatever the aligner answers, and whenever the run stops.

**The lines**
- Every line comes back with its exact text, in its order. It ends after it starts, inside the song,
  and overlaps no other line.
- A line that isn't `estimated` has the times that an answer gave for that line, in the window that
  it was found in. Each query has its own song's recording, lines and window. Its response is read
  without a change, and goes to that song and no other.

**Anchors**
- No line that's written twice in a song is a first anchor, and no line is sought as an anchor in a
  stretch where it repeats. That a change of case, accents or punctuation still counts as a repeat is
  only tested.
- Withdrawing an anchor discards every timing that depended on it, directly or through other
  anchors, and no others. No timing is ever held without the anchors that it was found between, and
  an answer that's no longer awaited changes no timing.
- An awaited alignment is taken if its lines are in order and inside the window. A sure sighting is
  kept, and if it's the last of its round and leaves room for the other lines, the stretch gets an
  anchor. Which lines are sought, and which sightings win, is only tested.
- A stretch that's said not to fit costs one of its anchors, unless it has none or one of its lines
  has been in three misfits already. No other answer costs a timing. Which anchor goes is only tested.

**Marks**
- A line has one of the four reasons for an estimate just if it wasn't timed. Which of the four is
  only tested. `low_confidence` and `long_stretch` are given just as the table says, and a line for
  which both hold gets the first.
- Every line that the rule for `unconfirmed` names is marked. No other line is, unless it has a twin,
  and a song with none of the other reasons has no marks at all. A line that repeats has a twin, but
  finding the lines that nearly repeat is only tested.
- The passages are exactly the runs of marked lines, with their times and reasons.
- Once the lyrics are written, the exit code is 1 if any line is marked and 0 if none is, unless a
  signal ends the program. If they couldn't be written, it's 3.

One more proof assumes something of the aligner: **an unmarked line is timed as it's sung,** however
many anchors and choruses were mixed up. It assumes that the song's lines are sung once each, in
order, that a sure answer in a short stretch or for an anchor has the times of one of them, and that a
line without a twin is in its own place if it was aligned along with others. So it says nothing about
a chorus that's sung more often than it's written, a sure answer that lands on an instrumental, or
lines that are squeezed in with a high confidence. Nothing catches those if they fit with their
neighbors.

### Where the proofs stop
They start from the album once it's been read, and from the JSON library's reading of a response.
They end where the result is written as JSON. Each is about one step, such as making a call or taking
in an answer. That the workers run those steps for every question, and come to an end, is only tested.
That the songs delivered are the album's, in its order, is checked on every run.

### Only tested
With generated songs and answers, a simulated network with faults, and the built program: that a good
aligner gets every line timed, even with reworded choruses, that a line on which it always fails doesn't
cost the others, the list of withdrawn anchors, retries, the order of calls, the limit on open calls,
signals, the JSON's names, reading and writing files, and the deadline. The built program has to deliver
an album within 0.5 s of its deadline, and a song of 50,000 lines within 1 s.
