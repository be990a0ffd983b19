"""Drives the built page in a Chromium whose canvases are on a GPU, which is drawn in software."""
import contextlib
import functools
import http.server
import json
import os
import select
import shutil
import subprocess
import tempfile
import threading
import time

GPU_FLAGS = [
    "--enable-gpu", "--ignore-gpu-blocklist", "--enable-gpu-rasterization",
    "--use-angle=swiftshader", "--enable-unsafe-swiftshader",
]
PATIENCE = 60

# A frame takes this GPU up to a second, so the page only gets one when a test asks for it.
HOLD_FRAMES = """{
  const request = requestAnimationFrame.bind(window), held = []
  window.requestAnimationFrame = callback => held.push(callback)
  window.drawFrame = () => new Promise(done => {
    for (const callback of held.splice(0)) request(callback)
    request(() => setTimeout(done))
  })
}"""


class Tab:
    """Speaks the DevTools protocol over a pair of pipes."""

    def __init__(self, commands, replies):
        self.commands, self.replies = commands, replies
        self.unread, self.last_id, self.session = b"", 0, None
        target = self.ask_browser("Target.createTarget", url="about:blank")
        self.session = self.ask_browser("Target.attachToTarget", flatten=True, **target)

    def ask_browser(self, method, **params):
        return self.exchange({"method": method, "params": params})

    def ask(self, method, **params):
        return self.exchange({"method": method, "params": params, **self.session})

    def exchange(self, request):
        self.last_id += 1
        os.write(self.commands, json.dumps({"id": self.last_id, **request}).encode() + b"\0")
        while True:
            while b"\0" not in self.unread:
                assert select.select([self.replies], [], [], PATIENCE)[0], f"no reply to {request}"
                more = os.read(self.replies, 1 << 20)
                assert more, "Chromium has gone"
                self.unread += more
            text, self.unread = self.unread.split(b"\0", 1)
            reply = json.loads(text)
            if reply.get("id") == self.last_id:
                assert "error" not in reply, reply
                return reply["result"]

    def run(self, script):
        reply = self.ask("Runtime.evaluate", expression=script, awaitPromise=True, returnByValue=True)
        assert "exceptionDetails" not in reply, reply
        return reply["result"].get("value")

    def draw_frame(self):
        self.run("drawFrame()")

    def click(self, label):
        self.run(f"[...document.querySelectorAll('button')].find(it => it.innerText == {label!r}).click()")


def wait_until(condition, complaint):
    deadline = time.monotonic() + PATIENCE
    while not condition():
        assert time.monotonic() < deadline, complaint
        time.sleep(0.1)


class QuietFiles(http.server.SimpleHTTPRequestHandler):
    def log_message(self, *_):
        pass


def find():
    named = os.environ.get("CHROME") or os.environ.get("CHROME_PATH")
    return named or shutil.which("chromium") or shutil.which("google-chrome")


@contextlib.contextmanager
def open_page(width, height):
    """Gives a tab on the site that SITE names, and the folder that its downloads go to."""
    files = functools.partial(QuietFiles, directory=os.environ["SITE"])
    server = http.server.ThreadingHTTPServer(("127.0.0.1", 0), files)
    threading.Thread(target=server.serve_forever, daemon=True).start()
    flags = GPU_FLAGS + (["--no-sandbox"] if os.environ.get("STET_NO_BROWSER_SANDBOX") else [])
    with tempfile.TemporaryDirectory(ignore_cleanup_errors=True) as folder:
        # Chromium reads commands from descriptor 3, and replies on 4.
        browser = subprocess.Popen(
            ["sh", "-c", 'exec "$@" 3<&0 4>&1 >/dev/null 2>&1', "sh", find(), "--headless",
             "--remote-debugging-pipe", f"--user-data-dir={folder}/profile", *flags],
            stdin=subprocess.PIPE, stdout=subprocess.PIPE)
        try:
            tab = Tab(browser.stdin.fileno(), browser.stdout.fileno())
            downloads = f"{folder}/downloads"
            os.mkdir(downloads)
            tab.ask_browser("Browser.setDownloadBehavior", behavior="allow", downloadPath=downloads)
            tab.ask("Emulation.setDeviceMetricsOverride",
                    width=width, height=height, deviceScaleFactor=1, mobile=False)

            # The plain then keeps still, so that two pictures of it can be compared.
            tab.ask("Emulation.setEmulatedMedia",
                    features=[{"name": "prefers-reduced-motion", "value": "reduce"}])
            tab.ask("Page.enable")
            tab.ask("Page.addScriptToEvaluateOnNewDocument", source=HOLD_FRAMES)
            tab.ask("Page.navigate", url=f"http://127.0.0.1:{server.server_port}/")
            wait_until(lambda: tab.run("!!document.querySelector('#plain')"), "the page didn't open")
            tab.draw_frame()
            yield tab, downloads
        finally:
            browser.terminate()
            browser.wait()
            server.shutdown()
            server.server_close()
