"""Serves the built site with a test's own scripts in it, and opens it in Chromium."""
import contextlib, http.server, json, os, pathlib, queue, shutil, signal, subprocess, tempfile, threading

site = pathlib.Path(os.environ["SITE"])
pages = pathlib.Path(__file__).resolve().parent.parent / "pages"


class Handler(http.server.SimpleHTTPRequestHandler):
    def __init__(self, *args):
        super().__init__(*args, directory=site)

    def do_GET(self):
        if self.path == "/":
            page = (site / "index.html").read_text()
            self.reply("text/html", page.replace("<script", '<script src="/test.js"></script><script', 1))
        elif self.path == "/test.js":
            self.reply("text/javascript", self.server.script)
        else:
            super().do_GET()

    def do_POST(self):
        self.server.reports.put(json.loads(self.rfile.read(int(self.headers["Content-Length"]))))
        self.reply("text/plain", "")

    def reply(self, kind, text):
        self.send_response(200)
        self.send_header("Content-Type", f"{kind}; charset=utf-8")
        self.send_header("Cache-Control", "no-store")
        self.end_headers()
        self.wfile.write(text.encode())

    def log_message(self, *_):
        pass


@contextlib.contextmanager
def visitor():
    """Gives a function that visits the site. Its visits share an address and a browser's profile.

    A visit runs the named files of pages/ ahead of the page's own script, and returns what they
    pass to `report`. Then the browser is killed.
    """
    chromium = os.environ.get("CHROME_PATH") or shutil.which("chromium") or shutil.which("google-chrome")
    assert chromium, "Chromium isn't on PATH, and CHROME_PATH isn't set"
    server = http.server.ThreadingHTTPServer(("127.0.0.1", 0), Handler)
    server.reports = queue.Queue()
    threading.Thread(target=server.serve_forever, daemon=True).start()

    def visit(*scripts, seconds=90):
        server.script = "\n".join((pages / name).read_text() for name in ["helpers.js", *scripts])
        flags = ["--headless", "--disable-background-networking", f"--user-data-dir={profile}"]
        if os.geteuid() == 0:
            flags.append("--no-sandbox")  # Chromium won't start as root without this.
        browser = subprocess.Popen(
            [chromium, *flags, "--remote-debugging-port=0", f"http://127.0.0.1:{server.server_port}/"],
            stdout=subprocess.DEVNULL, stderr=subprocess.DEVNULL, start_new_session=True,
        )
        try:
            report = server.reports.get(timeout=seconds)
        except queue.Empty:
            raise SystemExit(f"{scripts[-1]} didn't finish")
        finally:
            os.killpg(browser.pid, signal.SIGKILL)
            browser.wait()
        assert "error" not in report, report
        return report["value"]

    with tempfile.TemporaryDirectory(ignore_cleanup_errors=True) as profile:
        yield visit
