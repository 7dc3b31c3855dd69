#!/usr/bin/env python3
"""Runs the built program, $PROGRAM, against the demo's aligner, over real sockets and in real time."""
import json
import os
import pathlib
import signal
import subprocess
import sys
import time

DEMO = pathlib.Path(__file__).resolve().parent.parent / "demo"
sys.path.insert(0, str(DEMO))
import aligner


def start(album, seconds_per_call, *options):
    pathlib.Path("album.json").write_text(json.dumps(album))
    server = aligner.serve(album, 0, seconds_per_call)
    variables = dict(os.environ, ALIGNER_URL=f"http://127.0.0.1:{server.server_port}")
    variables.pop("ALIGNER_TOKEN", None)
    command = [os.environ["PROGRAM"], "album.json", *options]
    return subprocess.Popen(command, env=variables, stdout=subprocess.PIPE)


def finish(process, album, exit_code):
    """Checks the rules that hold of every sheet, and returns its songs."""
    output, _ = process.communicate(timeout=120)
    assert process.returncode == exit_code, process.returncode

    songs = json.loads(output)["songs"]
    assert len(songs) == len(album["songs"])
    for song, timed in zip(album["songs"], songs):
        assert [line["text"] for line in timed["lines"]] == song["lines"]
        reached = 0
        for index, line in enumerate(timed["lines"]):
            span = line["start_ms"], line["end_ms"]
            assert all(type(ms) is int for ms in span), line
            assert reached <= span[0] < span[1] <= song["duration_ms"], line
            assert "review" in line or span == aligner.true_span(song, index), line
            reached = span[1]

    return songs


def generated_album(song_count, line_count):
    """Every third group of four lines is the chorus."""
    lines = [
        f"chorus {i % 4} of the song" if i // 4 % 3 == 2 else f"verse line {i} goes by"
        for i in range(line_count)
    ]
    songs = [
        {"title": f"Song {n}", "audio": f"{n}.wav", "duration_ms": 4000 * (line_count + 2), "lines": lines}
        for n in range(song_count)
    ]
    return {"title": "Box set", "songs": songs}


def test_the_demo():
    album = json.loads((DEMO / "album.json").read_text(encoding="utf-8"))
    first, second = finish(start(album, 0.01), album, exit_code=1)
    assert first["withdrawn_anchors"] == [10] and first["passages_to_review"] == []
    assert [line["text"] for line in second["lines"] if line["source"] == "estimated"] == ["[Whistling]"]


def test_the_deadline_cuts_calls_short():
    album = generated_album(12, 60)
    began = time.monotonic()
    finish(start(album, 60, "--deadline", "1s"), album, exit_code=1)
    assert 1 <= time.monotonic() - began < 10


def test_a_signal_delivers():
    album = generated_album(12, 60)
    process = start(album, 0.5)
    time.sleep(3)
    process.send_signal(signal.SIGTERM)
    finish(process, album, exit_code=-signal.SIGTERM)


def test_far_more_than_an_album():
    for album in [generated_album(200, 100), generated_album(1, 3000)]:
        finish(start(album, 0), album, exit_code=0)


test_the_demo()
test_the_deadline_cuts_calls_short()
test_a_signal_delivers()
test_far_more_than_an_album()
