"""Serves the built site on the loopback address, and drives Chromium by its DevTools protocol."""
import contextlib
import functools
import http.server
import json
import os
import shutil
import signal
import subprocess
import tempfile
import threading
import time


class SiteHandler(http.server.SimpleHTTPRequestHandler):
    def do_GET(self):
        if not os.path.isfile(self.translate_path(self.path)):
            self.path = "/index.html"
        super().do_GET()

    def end_headers(self):
        # Otherwise the browser's cache could stand in for the page's own copy of itself.
        self.send_header("Cache-Control", "no-cache")
        super().end_headers()

    def log_message(self, *_):
        pass


class Tab:
    def __init__(self, profile, server):
        self.profile, self.server, self.browser = profile, server, None

    def open_browser(self):
        self.browser = start_browser(self.profile)
        self.last_id, self.unread, self.session = 0, b"", {}
        target = self.call("Target.createTarget", url="about:blank")
        self.session = self.call("Target.attachToTarget", flatten=True, **target)

    def close_browser(self):
        self.session = {}
        self.call("Browser.close")
        self.browser.wait()

    def kill_browser(self):
        """Ends all of its processes at once, so that none can finish a write."""
        with contextlib.suppress(ProcessLookupError):
            os.killpg(self.browser.pid, signal.SIGKILL)
        self.browser.wait()

    def call(self, method, **params):
        self.last_id += 1
        request = {"id": self.last_id, "method": method, "params": params, **self.session}
        self.browser.stdin.write(json.dumps(request).encode() + b"\0")
        self.browser.stdin.flush()
        while (reply := self.next_message()).get("id") != self.last_id:
            pass
        assert "result" in reply, reply
        return reply["result"]

    def next_message(self):
        while b"\0" not in self.unread:
            more = self.browser.stdout.read1()
            assert more, "Chromium has stopped"
            self.unread += more
        message, self.unread = self.unread.split(b"\0", 1)
        return json.loads(message)

    def evaluate(self, script):
        reply = self.call("Runtime.evaluate", expression=script, awaitPromise=True)
        assert "exceptionDetails" not in reply, reply
        return reply["result"].get("value")

    def wait_for(self, script, expected):
        deadline = time.monotonic() + 30
        while (found := self.evaluate(script)) != expected:
            assert time.monotonic() < deadline, f"{script} is {found!r}, and not {expected!r}"
            time.sleep(0.05)

    def expect_text(self, selector, text):
        self.wait_for(f"document.querySelector({json.dumps(selector)})?.textContent", text)

    def run_in_each_page(self, script):
        self.call("Page.enable")
        self.call("Page.addScriptToEvaluateOnNewDocument", source=script)

    def visit(self, path):
        host, port = self.server.server_address
        self.call("Page.navigate", url=f"http://{host}:{port}{path}")

    def wait_until_ready(self):
        self.wait_for("!!document.querySelector('.shell:not([aria-busy=true]) main')", True)

    def press_button(self, label):
        """Presses the last button that has this label or text, once there is one."""
        button = f"""[...document.querySelectorAll("button, [role=menuitem]")]
          .findLast(it => (it.ariaLabel ?? it.textContent) == {json.dumps(label)})"""
        self.wait_for(f"!!{button}", True)
        self.evaluate(f"{button}.focus()")
        self.call("Input.dispatchKeyEvent", type="keyDown", key="Enter", text="\r")
        self.call("Input.dispatchKeyEvent", type="keyUp", key="Enter")

    def press(self, key, code=""):
        for kind in ["keyDown", "keyUp"]:
            self.call("Input.dispatchKeyEvent", type=kind, key=key, code=code)

    def stop_server(self):
        self.server.shutdown()
        self.server.server_close()


def start_browser(profile):
    names = [os.getenv("CHROME_PATH", ""), "chromium", "chromium-browser", "google-chrome"]
    program = next(filter(None, map(shutil.which, names)), None)
    assert program, "Put Chromium on the PATH, or set CHROME_PATH"
    flags = ["--headless", "--remote-debugging-pipe", "--disable-background-networking"]
    flags += ["--window-size=1280,900", f"--user-data-dir={profile}"]
    if os.geteuid() == 0:
        flags.append("--no-sandbox")  # Chromium's own sandbox doesn't support root.

    # The protocol is spoken on descriptors 3 and 4.
    command = ["sh", "-c", 'exec "$@" 3<&0 4>&1 >/dev/null 2>&1', "sh", program, *flags]
    pipe = subprocess.PIPE
    return subprocess.Popen(command, stdin=pipe, stdout=pipe, start_new_session=True)


@contextlib.contextmanager
def open_tab():
    handler = functools.partial(SiteHandler, directory=os.environ["SITE"])
    server = http.server.ThreadingHTTPServer(("127.0.0.1", 0), handler)
    threading.Thread(target=server.serve_forever, daemon=True).start()
    with tempfile.TemporaryDirectory(ignore_cleanup_errors=True) as profile:
        tab = Tab(profile, server)
        watchdog = threading.Timer(120, tab.kill_browser)
        watchdog.start()
        try:
            tab.open_browser()
            yield tab
        finally:
            if tab.browser:
                tab.kill_browser()
            watchdog.cancel()
            server.shutdown()
