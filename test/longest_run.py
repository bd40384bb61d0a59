#!/usr/bin/env python3
"""Plays a rough 20-minute hill run in the built page, and times taking it over.

It needs a real clock, which a page test doesn't have. To run it by hand, `stet build` first.
"""
import http.server, json, os, pathlib, signal, subprocess, sys, tempfile

site = pathlib.Path(os.environ.get("SITE", "site/tmp/site"))
player = pathlib.Path(__file__).with_suffix(".js")
report = None


class Handler(http.server.SimpleHTTPRequestHandler):
    def __init__(self, *arguments):
        super().__init__(*arguments, directory=site)

    def do_GET(self):
        if self.path == "/":
            page = (site / "index.html").read_text()
            self.reply("text/html", page.replace("<title>", '<script src="/player.js"></script><title>', 1))
        elif self.path == "/player.js":
            self.reply("text/javascript", player.read_text())
        else:
            super().do_GET()

    def do_POST(self):
        global report
        report = json.loads(self.rfile.read(int(self.headers["Content-Length"])))
        self.reply("text/plain", "")

    def reply(self, kind, text):
        self.send_response(200)
        self.send_header("Content-Type", f"{kind}; charset=utf-8")
        self.end_headers()
        self.wfile.write(text.encode())

    def log_message(self, *_):
        pass


signal.signal(signal.SIGALRM, lambda *_: sys.exit("the page didn't report within ten minutes"))
signal.alarm(600)
server = http.server.ThreadingHTTPServer(("127.0.0.1", 0), Handler)
server.timeout = 1
with tempfile.TemporaryDirectory(ignore_cleanup_errors=True) as profile:
    # Chromium's sandbox won't start for root, and it loads nothing but this page.
    browser = subprocess.Popen(
        [os.environ.get("CHROME_PATH", "chromium"), "--headless", "--no-sandbox", "--window-size=1280,800",
         "--enable-precise-memory-info", "--js-flags=--expose-gc", f"--user-data-dir={profile}",
         f"http://127.0.0.1:{server.server_port}/"],
        stderr=subprocess.DEVNULL)
    try:
        while report is None:
            server.handle_request()
    finally:
        browser.terminate()
        browser.wait()

for name, value in report.items():
    print(f"{name}: {value}")
sys.exit("error" in report or max(report["ms to take over, by tick"].values()) >= 1000)
