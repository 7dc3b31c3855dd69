"""A stand-in for the outside aligner, for the demo and the scripts in test/.

    python3 aligner.py ALBUM PORT [SECONDS_PER_CALL]

It has no audio, so it pretends that each song's lines are evenly spaced. Like the real thing, it
takes the first chorus that it finds, mistakes a line for an earlier one that begins the same way,
and is sometimes down. It can't hear a line in [brackets]. It stops by itself after ten minutes.
"""
import itertools
import json
import sys
import threading
import time
from http.server import BaseHTTPRequestHandler, ThreadingHTTPServer


def true_span(song, index):
    slot = song["duration_ms"] // (len(song["lines"]) + 2)
    start = slot * (index + 1)
    return start, start + slot * 4 // 5


def listen(song, query):
    """Returns where each line is heard, or None if they don't all fit in the window."""
    wanted = query["lines"]
    heard = []
    for index, sung in enumerate(song["lines"]):
        start, end = true_span(song, index)
        if start < query["from_ms"] or end > query["to_ms"] or sung.startswith("["):
            continue

        is_exact = sung == wanted[len(heard)]
        if is_exact or (len(wanted) == 1 and sung.split()[:3] == wanted[0].split()[:3]):
            heard.append({"start_ms": start, "end_ms": end, "confidence": 92 if is_exact else 71})
            if len(heard) == len(wanted):
                return heard

    return None


def serve(album, port, seconds_per_call, listen=listen):
    """Starts the aligner in the background, and returns its server."""
    songs = {song["audio"]: song for song in album["songs"]}
    call_numbers = itertools.count(1)

    class Handler(BaseHTTPRequestHandler):
        protocol_version = "HTTP/1.1"
        disable_nagle_algorithm = True

        def do_POST(self):
            query = json.loads(self.rfile.read(int(self.headers["content-length"])))
            time.sleep(seconds_per_call)
            if next(call_numbers) % 10 == 0:
                return self.respond(503, {})
            if self.path != "/align" or query["audio"] not in songs:
                return self.respond(404, {})

            heard = listen(songs[query["audio"]], query)
            self.respond(200, {"fits": True, "lines": heard} if heard else {"fits": False})

        def respond(self, status, value):
            body = json.dumps(value).encode()
            self.send_response(status)
            self.send_header("content-type", "application/json")
            self.send_header("content-length", str(len(body)))
            self.end_headers()
            self.wfile.write(body)

        def log_message(self, *_):
            pass

    class Server(ThreadingHTTPServer):
        request_queue_size = 128

        def handle_error(self, *arguments):
            # A caller hangs up on the calls that it no longer needs.
            if not isinstance(sys.exc_info()[1], ConnectionError):
                super().handle_error(*arguments)

    server = Server(("127.0.0.1", port), Handler)
    threading.Thread(target=server.serve_forever, daemon=True).start()
    return server


if __name__ == "__main__":
    with open(sys.argv[1], encoding="utf-8") as file:
        serve(json.load(file), int(sys.argv[2]), float(sys.argv[3]) if sys.argv[3:] else 0.05)
    time.sleep(600)
