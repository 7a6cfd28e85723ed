"""Drives the built page in Chromium, for the scripts beside this one.

They try what a page test can't: the time that a step takes, a release that's lost, and forced
colours. Places are in mm from the page's top left corner.
"""
import contextlib
import fcntl
import functools
import http.server
import json
import math
import os
import shutil
import subprocess
import tempfile
import threading
import time


def shape(places, is_corner=True):
    """A pose through these places, which turns about its middle."""
    xs, ys = zip(*places)
    middle_x, middle_y = (min(xs) + max(xs)) / 2, (min(ys) + max(ys)) / 2
    nodes = [
        {"at": {"x": 10 * (x - middle_x), "y": 10 * (y - middle_y)}, "is_corner": is_corner}
        for x, y in places
    ]
    return {"pivot": {"x": 10 * middle_x, "y": 10 * middle_y}, "nodes": nodes}


def box(left, top, right, bottom):
    return shape([(left, top), (right, top), (right, bottom), (left, bottom)])


def oval(left, top, right, bottom):
    turns = [(math.cos(i * math.pi / 4), math.sin(i * math.pi / 4)) for i in range(8)]
    return shape(
        [
            (left + (right - left) * (1 + x) / 2, top + (bottom - top) * (1 + y) / 2)
            for x, y in turns
        ],
        is_corner=False,
    )


def drawing(tracks, page=(160, 120), frames=4, strip=5):
    """A saved drawing of green shapes. Each track is a list of poses, spread round the loop."""
    shapes = [
        {
            "id": number,
            "name": f"Shape {number}",
            "ink": "green",
            "track": {
                "keys": [
                    {"tick": 840 * i // len(poses), "pose": pose} for i, pose in enumerate(poses)
                ]
            },
        }
        for number, poses in enumerate(tracks, 1)
    ]
    return {
        "title": "Sample",
        "grating": {"frames": frames, "strip": strip},
        "shapes": shapes,
        "page": {"width_mm": page[0], "height_mm": page[1]},
    }


def expect(found, wanted, what):
    if found != wanted:
        raise SystemExit(f"{what}\n   found: {found}\n  wanted: {wanted}")


def within(seconds, what, step):
    began = time.monotonic()
    step()
    taken = time.monotonic() - began
    print(f"{what}: {taken:.2f} s", flush=True)
    if taken > seconds:
        raise SystemExit(f"That's more than {seconds} s.")


class Tab:
    def __init__(self, requests, replies, address):
        self.requests, self.replies, self.address = requests, replies, address
        self.session, self.count, self.unread = None, 0, b""
        target = self.call("Target.createTarget", url="about:blank")
        self.session = self.call("Target.attachToTarget", flatten=True, **target)["sessionId"]
        self.call("Page.enable")
        self.call(
            "Emulation.setDeviceMetricsOverride",
            width=1440, height=1400, deviceScaleFactor=1, mobile=False,
        )
        self.set_media({})

    def receive(self):
        while b"\0" not in self.unread:
            more = os.read(self.replies, 1 << 20)
            if not more:
                raise SystemExit("Chromium has stopped")
            self.unread += more
        message, self.unread = self.unread.split(b"\0", 1)
        return json.loads(message)

    def call(self, method, **params):
        self.count += 1
        request = {"id": self.count, "method": method, "params": params}
        if self.session:
            request["sessionId"] = self.session
        self.requests.write(json.dumps(request).encode() + b"\0")
        self.requests.flush()
        while (reply := self.receive()).get("id") != self.count:
            pass
        if "error" in reply:
            raise SystemExit(f"{method}: {reply['error']}")
        return reply["result"]

    def run(self, function, *arguments):
        """Calls a JavaScript function in the page."""
        reply = self.call(
            "Runtime.evaluate",
            expression=f"({function})(...{json.dumps(arguments)})",
            awaitPromise=True, returnByValue=True,
        )
        if "exceptionDetails" in reply:
            raise SystemExit(f"{function}: {reply['result'].get('description')}")
        return reply["result"].get("value")

    def settle(self):
        """Waits until the page has drawn what it was last asked to."""
        self.run("""async () => {
          do await new Promise(requestAnimationFrame); while (!document.querySelector("#stage"));
          await new Promise(requestAnimationFrame);
        }""")

    def set_media(self, features):
        """The loop doesn't play by itself unless `features` turns reduced motion off."""
        features = {"prefers-reduced-motion": "reduce", **features}
        self.call(
            "Emulation.setEmulatedMedia",
            features=[{"name": name, "value": value} for name, value in features.items()],
        )

    def load(self):
        self.call("Page.navigate", url=self.address)
        while self.receive().get("method") != "Page.loadEventFired":
            pass
        self.settle()

    def open(self, project):
        """Starts afresh, and opens a drawing as a file."""
        self.call("Page.navigate", url="about:blank")
        self.call("Storage.clearDataForOrigin", origin=self.address, storageTypes="all")
        self.load()
        self.run("""async text => {
          const [field, files] = [document.querySelector("[type=file]"), new DataTransfer()];
          files.items.add(new File([text], "Sample.json"));
          field.files = files.files;
          field.dispatchEvent(new Event("change", { bubbles: true }));
          while (document.querySelector(".title").value != "Sample") {
            await new Promise(requestAnimationFrame);
          }
        }""", json.dumps(project))
        self.settle()

    def texts(self, selector):
        return self.run("s => [...document.querySelectorAll(s)].map(e => e.textContent)", selector)

    def click(self, selector):
        self.run("s => document.querySelector(s).click()", selector)
        self.settle()

    def slide(self, label, value):
        self.run("""(label, value) => {
          const slider = document.querySelector(`input[aria-label="${label}"]`);
          slider.value = value;
          slider.dispatchEvent(new Event("input", { bubbles: true }));
        }""", label, value)
        self.settle()

    def press(self, key):
        """Presses a key on the stage."""
        self.run("() => document.querySelector('#stage').focus()")
        for kind in ["keyDown", "keyUp"]:
            self.call("Input.dispatchKeyEvent", type=kind, key=key)
        self.settle()

    def on_screen(self, place):
        """Where a place on the stage is in the window."""
        return self.run("""(x, y) => {
          const to_screen = document.querySelector("#stage").getScreenCTM();
          const point = new DOMPoint(10 * x, 10 * y).matrixTransform(to_screen);
          return { x: point.x, y: point.y };
        }""", *place)

    def mouse(self, kind, place, button="left", pointer="mouse"):
        """`kind` is Pressed, Moved or Released. A move with no button down has the button "none"."""
        buttons = 0 if kind == "Released" else {"none": 0, "left": 1, "right": 2}[button]
        self.call(
            "Input.dispatchMouseEvent",
            type=f"mouse{kind}", button=button, buttons=buttons, pointerType=pointer,
            clickCount=int(kind != "Moved"), **self.on_screen(place),
        )
        self.run("() => new Promise(requestAnimationFrame)")

    def hold(self, first, *others, pointer="mouse"):
        """Presses at the first place and drags through the others, without letting go."""
        self.mouse("Pressed", first, pointer=pointer)
        for place in others:
            self.mouse("Moved", place, pointer=pointer)

    def stroke(self, *places):
        self.hold(*places)
        self.mouse("Released", places[-1])

    def swipe(self, first, *others):
        """Drags a finger through the places, and lifts it."""
        steps = [("Start", [first]), *[("Move", [place]) for place in others], ("End", [])]
        for kind, places in steps:
            points = [self.on_screen(place) for place in places]
            self.call("Input.dispatchTouchEvent", type=f"touch{kind}", touchPoints=points)
            self.settle()

    def on_stage(self):
        """The path of each shape on the stage, from back to front."""
        return self.run("""() => [...document.querySelectorAll("#stage .figures path")]
          .map(path => path.getAttribute("d"))""")


class QuietHandler(http.server.SimpleHTTPRequestHandler):
    def log_message(self, *_):
        pass


@contextlib.contextmanager
def open_tab():
    """Serves the built site on the loopback address, and gives a tab that hasn't loaded it yet."""
    chromium = os.environ.get("CHROME") or os.environ.get("CHROME_PATH") or shutil.which("chromium")
    if not chromium:
        raise SystemExit("This needs Chromium, on PATH or in CHROME_PATH.")

    handler = functools.partial(QuietHandler, directory=os.environ["SITE"])
    server = http.server.ThreadingHTTPServer(("127.0.0.1", 0), handler)
    threading.Thread(target=server.serve_forever, daemon=True).start()
    with open(__file__) as turn, tempfile.TemporaryDirectory(ignore_cleanup_errors=True) as profile:
        # The scripts take turns, so that one isn't timed while another has the processors.
        fcntl.flock(turn, fcntl.LOCK_EX)

        # Chromium takes requests on descriptor 3, replies on 4, and stops when they're closed.
        process = subprocess.Popen(
            [
                "sh", "-c", 'exec "$@" 3<&0 4>&1 </dev/null >/dev/null 2>&1', "sh", chromium,
                "--headless", "--no-sandbox", "--remote-debugging-pipe",
                f"--user-data-dir={profile}",
            ],
            stdin=subprocess.PIPE, stdout=subprocess.PIPE,
        )
        try:
            address = f"http://127.0.0.1:{server.server_port}"
            yield Tab(process.stdin, process.stdout.fileno(), address)
        finally:
            process.terminate()
            process.wait()
