#!/usr/bin/env python3
"""Runs the built program, $PROGRAM, against the demo's aligner, over real sockets and in real time."""
import json
import os
import pathlib
import random
import signal
import string
import subprocess
import sys
import time

DEMO = pathlib.Path(__file__).resolve().parent.parent / "demo"
sys.path.insert(0, str(DEMO))
import aligner

# How long after the deadline, or a signal, the last byte may come. An album's lyrics take a few
# milliseconds to write and 50,000 lines take a tenth of a second, so most of this is for a slow machine.
ALBUM_GRACE_SECONDS = 0.5
LONG_SONG_GRACE_SECONDS = 1


def start(album, seconds_per_call, *options, listen=aligner.listen):
    pathlib.Path("album.json").write_text(json.dumps(album))
    server = aligner.serve(album, 0, seconds_per_call, listen)
    variables = dict(os.environ, ALIGNER_URL=f"http://127.0.0.1:{server.server_port}")
    variables.pop("ALIGNER_TOKEN", None)
    command = [os.environ["PROGRAM"], "album.json", *options]
    began = time.monotonic()
    process = subprocess.Popen(command, env=variables, stdout=subprocess.PIPE)
    process.began = began
    return process


def finish(process, album, exit_code, due=None, grace=ALBUM_GRACE_SECONDS):
    """Checks the rules that hold of every sheet, and that it came when due. Returns its songs."""
    output, _ = process.communicate(timeout=120)
    if due is not None:
        late = time.monotonic() - due
        assert 0 <= late < grace, f"{late:.2f} s late"
    assert process.returncode == exit_code, process.returncode

    songs = json.loads(output)["songs"]
    assert len(songs) == len(album["songs"])
    for song, timed in zip(album["songs"], songs):
        assert [line["text"] for line in timed["lines"]] == song["lines"]
        reached = 0
        for index, line in enumerate(timed["lines"]):
            span = line["start_ms"], line["end_ms"]
            assert all(type(ms) is int for ms in span), line
            assert reached <= span[0] < span[1] <= song["duration_ms"], line
            assert "review" in line or span == aligner.true_span(song, index), line
            reached = span[1]

    return songs


def generated_album(song_count, line_count):
    """Every third group of four lines is the chorus."""
    lines = [
        f"chorus {i % 4} of the song" if i // 4 % 3 == 2 else f"verse line {i} goes by"
        for i in range(line_count)
    ]
    songs = [
        {"title": f"Song {n}", "audio": f"{n}.wav", "duration_ms": 4000 * (line_count + 2), "lines": lines}
        for n in range(song_count)
    ]
    return {"title": "Box set", "songs": songs}


def one_song(lines):
    song = {"title": "Epic", "audio": "epic.wav", "duration_ms": 4000 * (len(lines) + 2), "lines": lines}
    return {"title": "Saga", "songs": [song]}


def unlike_lines(count):
    rng = random.Random(1)
    return ["".join(rng.choices(string.ascii_lowercase, k=rng.randint(10, 40))) for _ in range(count)]


def run_to_the_deadline(album, seconds_per_call, deadline, grace, listen=aligner.listen):
    process = start(album, seconds_per_call, "--deadline", f"{deadline}s", listen=listen)
    return finish(process, album, exit_code=1, due=process.began + deadline, grace=grace)


def test_the_demo():
    album = json.loads((DEMO / "album.json").read_text(encoding="utf-8"))
    first, second = finish(start(album, 0.01), album, exit_code=1)
    assert first["withdrawn_anchors"] == [10] and first["passages_to_review"] == []
    assert [line["text"] for line in second["lines"] if line["source"] == "estimated"] == ["[Whistling]"]


def test_the_deadline_cuts_calls_short():
    run_to_the_deadline(generated_album(12, 60), 60, deadline=1, grace=ALBUM_GRACE_SECONDS)


def test_the_deadline_holds_for_a_very_long_song():
    lines = unlike_lines(50_000)
    for album in [one_song(lines), one_song(lines[:25_000] * 2), generated_album(1, 50_000)]:
        run_to_the_deadline(album, 60, deadline=1, grace=LONG_SONG_GRACE_SECONDS)


def test_the_deadline_holds_while_thousands_of_anchors_are_in_doubt():
    lines = unlike_lines(50_000)
    places = {line: index for index, line in enumerate(lines)}

    def only_locate(song, query):
        if len(query["lines"]) > 1:
            return None
        start_ms, end_ms = aligner.true_span(song, places[query["lines"][0]])
        return [{"start_ms": start_ms, "end_ms": end_ms, "confidence": 92}]

    [song] = run_to_the_deadline(one_song(lines), 0, deadline=8, grace=LONG_SONG_GRACE_SECONDS, listen=only_locate)
    assert sum(line["source"] == "anchor" for line in song["lines"]) >= 1000


def test_getting_ready_counts_toward_the_deadline():
    album = one_song(unlike_lines(5000))
    album["songs"] *= 80
    call_times = []

    process = start(album, 0.05, "--deadline", "3s", listen=lambda *_: call_times.append(time.monotonic()))
    finish(process, album, exit_code=1)
    late = max(call_times, default=0) - (process.began + 3)
    assert late < ALBUM_GRACE_SECONDS, f"still calling {late:.2f} s after the deadline"


def test_a_signal_delivers():
    album = generated_album(12, 60)
    process = start(album, 0.5)
    time.sleep(3)
    due = time.monotonic()
    process.send_signal(signal.SIGTERM)
    finish(process, album, exit_code=-signal.SIGTERM, due=due)


def test_far_more_than_an_album():
    for album in [generated_album(200, 100), generated_album(1, 3000)]:
        finish(start(album, 0), album, exit_code=0)


test_the_demo()
test_the_deadline_cuts_calls_short()
test_the_deadline_holds_for_a_very_long_song()
test_the_deadline_holds_while_thousands_of_anchors_are_in_doubt()
test_getting_ready_counts_toward_the_deadline()
test_a_signal_delivers()
test_far_more_than_an_album()
