#!/usr/bin/env python3
# Pinches the built page in Chromium's imitation of a phone. A page test can't do this, since its
# browser undoes a pinch's zoom as soon as the fingers lift.
import contextlib, functools, http.server, json, os, shutil, subprocess, tempfile, threading, time

WIDTH, HEIGHT = 390, 700
MIDDLE = (WIDTH / 2, HEIGHT / 2)
PAUSE, ABOUT = '[aria-label="Pause"]', '[aria-label="About the ants"]'


class Phone:
    """Points are in pixels of the screen, however the page is enlarged."""

    def __init__(self, browser):
        self.browser, self.session, self.last_id = browser, {}, 0
        tab = self.send("Target.createTarget", url="about:blank")
        self.session = self.send("Target.attachToTarget", flatten=True, **tab)
        size = {"width": WIDTH, "height": HEIGHT}
        self.send("Emulation.setDeviceMetricsOverride", deviceScaleFactor=1, mobile=True, **size)
        self.send("Emulation.setTouchEmulationEnabled", enabled=True, maxTouchPoints=2)

    def send(self, method, **params):
        self.last_id += 1
        command = {"id": self.last_id, "method": method, "params": params, **self.session}
        self.browser.stdin.write(json.dumps(command).encode() + b"\0")
        self.browser.stdin.flush()
        while True:
            message = b""
            while (byte := self.browser.stdout.read(1)) != b"\0":
                assert byte, "Chromium has gone"
                message += byte
            reply = json.loads(message)
            if reply.get("id") == self.last_id:
                assert "error" not in reply, reply
                return reply["result"]

    def ask(self, script):
        answer = self.send("Runtime.evaluate", expression=script, returnByValue=True, awaitPromise=True)
        return answer["result"].get("value")

    def expect(self, script, what):
        deadline = time.monotonic() + 20
        while not self.ask(script):
            assert time.monotonic() < deadline, f"expected that {what}"
            time.sleep(0.05)

    def settle(self):
        for _ in range(4):
            self.ask("new Promise(requestAnimationFrame)")

    def open(self, url):
        self.send("Page.navigate", url=url)

        # This Chromium has no GPU, and the notice that says so would be in the way.
        self.expect("!!document.querySelector('.alert')", "the page loads")
        self.ask("document.querySelector('.alert').style.display = 'none'")
        self.settle()

    def scale(self):
        return self.ask("visualViewport.scale")

    def middles_of(self, selector):
        found = f"[...document.querySelectorAll({json.dumps(selector)})]"
        boxes = self.ask(f"{found}.map(part => part.getBoundingClientRect().toJSON())")
        return [(b["x"] + b["width"] / 2, b["y"] + b["height"] / 2) for b in boxes if b["width"] > 0]

    def middle_of(self, selector):
        [point] = self.middles_of(selector)
        return point

    def touch(self, kind, *points):
        scale = self.scale()
        fingers = [{"id": k, "x": x / scale, "y": y / scale} for k, (x, y) in enumerate(points)]
        self.send("Input.dispatchTouchEvent", type=kind, touchPoints=fingers)

    def tap(self, point):
        self.touch("touchStart", point)
        self.touch("touchEnd")
        self.settle()

    def slide(self, starts, ends):
        self.touch("touchStart", *starts)
        for k in range(1, 7):
            between = lambda a, b: (a[0] + (b[0] - a[0]) * k / 6, a[1] + (b[1] - a[1]) * k / 6)
            self.touch("touchMove", *map(between, starts, ends))
        self.touch("touchEnd")
        self.settle()

    def spread(self, point):
        x, y = point
        self.slide([(x - 8, y), (x + 8, y)], [(10, y), (WIDTH - 10, y)])

    def pinch_in(self):
        x, y = MIDDLE
        self.slide([(10, y), (WIDTH - 10, y)], [(x - 8, y), (x + 8, y)])

    def spread_on_trackpad(self, point):
        self.pinch_trackpad(point, 3)

    def pinch_in_on_trackpad(self):
        self.pinch_trackpad(MIDDLE, 0.2)

    def pinch_trackpad(self, point, growth):
        x, y = (along / self.scale() for along in point)
        how = {"scaleFactor": growth, "relativeSpeed": 4000, "gestureSourceType": "mouse"}
        self.send("Input.synthesizePinchGesture", x=x, y=y, **how)
        self.settle()


class QuietFiles(http.server.SimpleHTTPRequestHandler):
    def log_message(self, *_):
        pass


@contextlib.contextmanager
def phone_at_page():
    files = functools.partial(QuietFiles, directory=os.environ["SITE"])
    server = http.server.ThreadingHTTPServer(("127.0.0.1", 0), files)
    threading.Thread(target=server.serve_forever, daemon=True).start()
    with tempfile.TemporaryDirectory(ignore_cleanup_errors=True) as profile:
        chromium = os.environ.get("CHROME_PATH") or os.environ.get("CHROME") or shutil.which("chromium")
        flags = ["--headless", "--no-sandbox", "--remote-debugging-pipe", f"--user-data-dir={profile}"]

        # Chromium reads commands from file 3, and answers on file 4. It quits when they close.
        launch = ["sh", "-c", 'exec "$@" 3<&0 4>&1 </dev/null >/dev/null 2>&1', "sh", chromium, *flags]
        with subprocess.Popen(launch, stdin=subprocess.PIPE, stdout=subprocess.PIPE) as browser:
            phone = Phone(browser)
            phone.open(f"http://127.0.0.1:{server.server_port}/")
            yield phone


def open_about(phone):
    phone.tap(phone.middle_of(ABOUT))
    phone.expect("!!document.querySelector('dialog')", "the dialog opens")


def expect_paused(phone, is_paused):
    pressed = f"document.querySelector('{PAUSE}').ariaPressed"
    phone.expect(f"{pressed} == '{json.dumps(is_paused)}'", "a tap on Pause works")


def bring_back(phone, pinch_in, after):
    for _ in range(3):
        if phone.scale() > 1:
            pinch_in()
    assert phone.scale() == 1, f"the page stays at {phone.scale():.1f} times its size after {after}"


def test_enlarging_about(phone):
    phone.tap(phone.middle_of(PAUSE))
    expect_paused(phone, True)
    open_about(phone)
    phone.slide([(30, 300), (50, 300)], [(30, 300), (280, 300)])
    assert phone.scale() > 1.5, "the words can't be enlarged"
    phone.tap((1, 300))
    phone.expect("!document.querySelector('dialog')", "a tap beside the dialog closes it")
    bring_back(phone, phone.pinch_in, "enlarging About")
    phone.tap(phone.middle_of(PAUSE))
    expect_paused(phone, False)


# Every button is tried, and the middle of all else that stands on the sand.
def test_spreading_anywhere(phone, spread, pinch_in):
    parts = "main :is(button, aside, h1, p, li)"
    for point in phone.middles_of(parts):
        spread(point)
        bring_back(phone, pinch_in, f"a spread at {point}")

    for point in [MIDDLE, (12, 300), (WIDTH / 2, 4)]:
        open_about(phone)
        spread(point)
        phone.ask("document.querySelector('dialog .primary').click()")
        phone.expect("!document.querySelector('dialog')", "the dialog closes")
        bring_back(phone, pinch_in, f"a spread at {point}, with the dialog open")

    spread(MIDDLE)
    assert phone.scale() == 1, "a spread on the sand enlarges the page"


with phone_at_page() as phone:
    test_spreading_anywhere(phone, phone.spread, phone.pinch_in)
    test_spreading_anywhere(phone, phone.spread_on_trackpad, phone.pinch_in_on_trackpad)
    test_enlarging_about(phone)
