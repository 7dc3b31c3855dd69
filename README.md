# pin-lyrics

Gives every line of an album's lyrics a start and an end time, through an outside aligner that's
good on short stretches but confuses one chorus with another.

It first locates distinctive lines, the *anchors*, which divide each song into stretches. Long
stretches are divided again, and short ones are aligned, several at once and across songs. If a
stretch doesn't fit between its anchors, one of them is withdrawn, along with everything that was
timed from it. When it's done, or at the deadline, it delivers every line, and marks the passages
that need a human ear.

## Running it

    stet build    # writes tmp/main
    python3 demo/aligner.py demo/album.json 8731 &    # a stand-in, which stops after ten minutes
    ALIGNER_URL=http://127.0.0.1:8731 tmp/main demo/album.json --deadline 30s --out tmp/timed.json

In the demo, the first song recovers from a wrong anchor, and the second has a line that isn't sung.

| Option or variable | Meaning | Default |
|-|-|-|
| `ALIGNER_URL` | where the aligner is | required |
| `ALIGNER_TOKEN` | a bearer token for it | none |
| `--out FILE` | where to save the timed lyrics | standard output |
| `--deadline TIME` | how long the run may take | `5m` |
| `--call-timeout TIME` | how long one call may take | `20s` |
| `--jobs N` | how many calls may be open at once | `8` |

It exits with 0 if nothing needs review, 1 if the lyrics were delivered with passages to review, 2
if it couldn't start, and 3 if they couldn't be written. Ctrl-C or SIGTERM delivers what's been
found so far.

## The album and the timed lyrics

    {"title": "Harbor Lights Out", "songs": [
      {"title": "Foghorn", "audio": "harbor/02.wav", "duration_ms": 80000,
       "lines": ["One long note across the bay", "Two for the ones who stayed"]}]}

`audio` is the name by which the aligner knows the recording. In the output, each song has:
- `lines`, each with its `text`, `start_ms`, `end_ms`, a `source` (`anchor`, `aligned` or
  `estimated`) and, if someone should listen to it, a `review` reason.
- `passages_to_review`: each run of marked lines, with its `first_line`, `last_line`, times and
  `reasons`. Lines are numbered from 1.
- `withdrawn_anchors`: the lines whose anchors were withdrawn along the way.

| Reason | Meaning |
|-|-|
| `out_of_time` | Estimated: there was no answer by the deadline. |
| `no_fit` | Estimated: the aligner couldn't find it. It may not be sung as written. |
| `bad_answer` | Estimated: the aligner kept giving impossible times. |
| `refused` | Estimated: the call was refused, as for an unknown recording or a wrong token. |
| `low_confidence` | The aligner's confidence was under 60. |
| `long_stretch` | It was aligned among more than 8 lines, with no anchor to divide them. |
| `unconfirmed` | It may have been heard in the wrong place, and its neighbors can't vouch for it. See below. |

A line has a *twin* if it repeats, or if at least half of it is how other lines begin and end, as in
a chorus with one word changed. It's *mistakable* if it has a twin, or was sought alone, as an anchor
is. A mistakable line is `unconfirmed` if only mistakable lines lie between it and a line with another
reason. So is a line with a twin that depends on an anchor that's marked.

## The aligner's API

`POST /align` asks where some lines are sung, in order, inside a window. An anchor is located by
sending one line.

    {"audio": "harbor/02.wav", "from_ms": 0, "to_ms": 80000, "lines": ["Sing it low"]}

The answer is `{"fits": false}`, or has an item for each line, with a confidence from 0 to 100:

    {"fits": true, "lines": [{"start_ms": 39996, "end_ms": 45328, "confidence": 92}]}

## What's proved, and what's tested

Proved, whatever the aligner answers and whenever the run stops:
- Every line comes back with its exact text, in its order. It ends after it starts, inside the song,
  and overlaps no other line.
- No line that's written twice in a song is a first anchor. That a change of case or punctuation
  still counts as a repeat is only tested.
- Withdrawing an anchor discards every timing that depended on it, directly or through other
  anchors, and no others. No timing is ever held without the anchors that it was found between.
- A line is left unmarked only if it has the times that were accepted for it, with a confidence of at
  least 60. Reading those from the aligner's reply is only tested.

Those proofs cover the album once it's been read, up to the point where the result is written as
JSON. That each song's timings are matched with the right song is checked on every run.

Only tested, with generated songs and answers, a simulated network with faults, and the built
program: that good answers are accepted and give the right times, the choice of anchors and of which
to withdraw, the other review reasons and the passages, retries, the limit on open calls, the
deadline, signals, and reading and writing files. Nothing can catch an answer that's wrong, confident
and fits with its neighbors.
