# Drives a headless Chromium through the pipes of its DevTools protocol.
import contextlib, fcntl, json, os, shutil, subprocess, sys, tempfile, time, urllib.parse


class Tab:
    def __init__(self, commands, replies):
        self.commands, self.replies = commands, replies
        self.unread, self.sent, self.session, self.requested = b"", 0, {}, set()
        target = self.send("Target.createTarget", url="about:blank")
        self.session = self.send("Target.attachToTarget", flatten=True, **target)
        self.send("Network.enable")

    def send(self, method, **params):
        self.sent += 1
        command = {"id": self.sent, "method": method, "params": params} | self.session
        self.commands.write(json.dumps(command).encode() + b"\0")
        self.commands.flush()
        while True:
            while b"\0" not in self.unread:
                self.unread += self.replies.read(1 << 16) or sys.exit("Chromium has stopped")
            message, self.unread = self.unread.split(b"\0", 1)
            reply = json.loads(message)
            if reply.get("method") == "Network.requestWillBeSent":
                self.requested.add(urllib.parse.urlparse(reply["params"]["request"]["url"]).path)
            if reply.get("id") == self.sent:
                assert "error" not in reply, (method, reply)
                return reply["result"]

    def evaluate(self, script):
        reply = self.send("Runtime.evaluate", expression=script, awaitPromise=True, returnByValue=True)
        assert "exceptionDetails" not in reply, reply
        return reply["result"].get("value")

    # The server draws a screen first, and its buttons only work once its script follows changes.
    def visit(self, url):
        self.send("Page.navigate", url="about:blank")
        self.wait_for("body:empty")
        self.requested.clear()
        self.send("Page.navigate", url=url)
        self.wait_until(lambda: self.evaluate("true") and "/_calls/live" in self.requested, url)

    def wait_for(self, selector):
        self.wait_until(lambda: self.evaluate(f"!!document.querySelector({json.dumps(selector)})"), selector)

    def wait_until(self, is_there, what):
        deadline = time.monotonic() + 60
        while not is_there():
            assert time.monotonic() < deadline, f"{what} never appeared"
            time.sleep(0.05)

    def click(self, selector):
        self.wait_for(selector)
        self.evaluate(f"document.querySelector({json.dumps(selector)}).click()")

    def resize(self, width, height):
        metrics = {"width": width, "height": height, "deviceScaleFactor": 1, "mobile": False}
        self.send("Emulation.setDeviceMetricsOverride", **metrics)

        # A table measures itself in one frame, and draws its rows in the next.
        for _ in range(3):
            self.evaluate("new Promise(requestAnimationFrame)")


# Skips the script if there's no Chromium.
@contextlib.contextmanager
def open_tab():
    names = [os.environ.get("CHROME_PATH", ""), "chromium", "chromium-browser", "google-chrome"]
    program = next(filter(None, map(shutil.which, names)), None)
    if program is None:
        with open(os.environ["SKIP_FILE"], "w") as reason:
            reason.write("Chromium wasn't found")
        sys.exit(0)

    (their_input, commands), (replies, their_output) = os.pipe(), os.pipe()

    # Chromium reads from descriptor 3, and writes to 4.
    def connect():
        ends = [fcntl.fcntl(end, fcntl.F_DUPFD, 5) for end in (their_input, their_output)]
        for number, end in enumerate(ends, 3):
            os.dup2(end, number)

    profile = os.path.abspath(tempfile.mkdtemp(dir="."))
    flags = ["--headless", "--remote-debugging-pipe", f"--user-data-dir={profile}"]
    flags += ["--disable-background-networking", "--force-prefers-reduced-motion", "--accept-lang=en-US"]
    if os.geteuid() == 0:
        flags.append("--no-sandbox")  # It has none for root, and only loads our own page.
    browser = subprocess.Popen(
        [program, *flags], preexec_fn=connect, close_fds=False, stderr=subprocess.DEVNULL
    )
    os.close(their_input)
    os.close(their_output)
    with open(commands, "wb") as writer, open(replies, "rb", buffering=0) as reader:
        try:
            yield Tab(writer, reader)
        finally:
            writer.close()  # which has it quit
            browser.wait()
