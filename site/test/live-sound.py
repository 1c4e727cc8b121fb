#!/usr/bin/env python3
"""Presses Play in the built site, and checks the sound that reaches the loudspeaker.

The page tests put a fake in the Speaker's place, so only this hears sound/speaker.stet.
"""
import http.server, json, os, pathlib, queue, shutil, signal, statistics, subprocess, tempfile, threading

site = pathlib.Path(os.environ["SITE"])
listener = pathlib.Path(__file__).resolve().parent / "pages" / "listen.js"
reports = queue.Queue()


class Handler(http.server.SimpleHTTPRequestHandler):
    def __init__(self, *args):
        super().__init__(*args, directory=site)

    def do_GET(self):
        if self.path == "/":
            page = (site / "index.html").read_text()
            self.reply("text/html", page.replace("<script", '<script src="/listen.js"></script><script', 1))
        elif self.path == "/listen.js":
            self.reply("text/javascript", listener.read_text())
        else:
            super().do_GET()

    def do_POST(self):
        reports.put(json.loads(self.rfile.read(int(self.headers["Content-Length"]))))
        self.reply("text/plain", "")

    def reply(self, kind, text):
        self.send_response(200)
        self.send_header("Content-Type", f"{kind}; charset=utf-8")
        self.end_headers()
        self.wfile.write(text.encode())

    def log_message(self, *_):
        pass


def listen():
    chromium = os.environ.get("CHROME_PATH") or shutil.which("chromium") or shutil.which("google-chrome")
    assert chromium, "Chromium isn't on PATH, and CHROME_PATH isn't set"
    server = http.server.ThreadingHTTPServer(("127.0.0.1", 0), Handler)
    threading.Thread(target=server.serve_forever, daemon=True).start()
    with tempfile.TemporaryDirectory(ignore_cleanup_errors=True) as profile:
        flags = ["--headless", "--disable-background-networking", f"--user-data-dir={profile}"]
        if os.geteuid() == 0:
            flags.append("--no-sandbox")  # Chromium won't start as root without this.
        browser = subprocess.Popen(
            [chromium, *flags, "--remote-debugging-port=0", f"http://127.0.0.1:{server.server_port}/"],
            stdout=subprocess.DEVNULL, stderr=subprocess.DEVNULL, start_new_session=True,
        )
        try:
            return reports.get(timeout=90)
        except queue.Empty:
            raise SystemExit("the page didn't play eight notes")
        finally:
            os.killpg(browser.pid, signal.SIGKILL)
            browser.wait()


heard = listen()
assert isinstance(heard, list), heard

# This is the first puzzle as it opens, in G major at 126 beats to the minute.
assert all(0.1 < note["peak"] < 0.99 for note in heard), heard
assert [note["lead"] for note in heard] == [71, 71, 72, 74, 69, 71, 72, 74], heard
assert [note["bass"] for note in heard] == [43, 43, 48, 48, 38, 38, 43, 43], heard

# A stall delays the notes that follow it, so this goes by the usual gap.
gap = statistics.median(b["time"] - a["time"] for a, b in zip(heard, heard[1:]))
assert abs(gap - 60 / 126) < 0.005, heard
