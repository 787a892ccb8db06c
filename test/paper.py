"""Prints the built page on A4 with Chromium, and reads back what can be seen on the sheets.

A page test can use the print styles, but doesn't split the page into sheets.
"""
import base64
import contextlib
import http.server
import json
import os
import re
import subprocess
import tempfile
import threading
import time
import unicodedata
import zlib
from dataclasses import dataclass


class Site(http.server.SimpleHTTPRequestHandler):
    def translate_path(self, path):
        file = os.path.join(os.environ["SITE"], path.lstrip("/"))
        return file if os.path.isfile(file) else os.path.join(os.environ["SITE"], "index.html")

    def log_message(self, *_):
        pass


class Printer:
    """A tab in Chromium, which is driven through its DevTools pipe."""

    def __init__(self, process, address):
        self.process, self.address, self.unread, self.session = process, address, b"", {}
        tab = self.call("Target.createTarget", url="about:blank")
        self.session = self.call("Target.attachToTarget", **tab, flatten=True)
        self.visit("/jobs", "main h1")

    def call(self, method, **params):
        request = {"id": 1, "method": method, "params": params, **self.session}
        self.process.stdin.write(json.dumps(request).encode() + b"\0")
        self.process.stdin.flush()
        while True:
            while b"\0" not in self.unread:
                more = self.process.stdout.read1()
                assert more, "Chromium has stopped"
                self.unread += more
            message, self.unread = self.unread.split(b"\0", 1)
            reply = json.loads(message)
            if "id" in reply:
                return reply["result"]

    def run(self, script):
        return self.call("Runtime.evaluate", expression=script)["result"].get("value")

    def wait_for(self, selector):
        deadline = time.monotonic() + 60
        while not self.run(f"document.querySelector({json.dumps(selector)}) != null"):
            assert time.monotonic() < deadline, f"the page never showed {selector}"
            time.sleep(0.05)

    def visit(self, path, selector):
        self.run("document.body.replaceChildren()")
        self.call("Page.navigate", url=self.address + path)
        self.wait_for(selector)

    def show_lifts(self, board):
        saved = json.dumps({"is_sample": False, "board": board})
        self.run(f"localStorage.setItem('crane-board', {json.dumps(saved)})")
        self.visit("/lifts", ".lifts td")

    def pdf(self):
        printed = self.call("Page.printToPDF", paperWidth=8.27, paperHeight=11.69)
        return base64.b64decode(printed["data"])


@contextlib.contextmanager
def open_printer(chromium):
    server = http.server.ThreadingHTTPServer(("127.0.0.1", 0), Site)
    threading.Thread(target=server.serve_forever, daemon=True).start()
    with tempfile.TemporaryDirectory(ignore_cleanup_errors=True) as profile:
        flags = ["--headless", "--no-sandbox", "--remote-debugging-pipe", f"--user-data-dir={profile}"]
        # The pipe is descriptors 3 and 4. Chromium ends when it's closed.
        command = ["sh", "-c", 'exec "$@" 3<&0 4>&1 >/dev/null 2>&1', "sh", chromium, *flags]
        with subprocess.Popen(command, stdin=subprocess.PIPE, stdout=subprocess.PIPE) as process:
            yield Printer(process, f"http://127.0.0.1:{server.server_port}")


@dataclass
class Mark:
    """A line of text, or a shape if it has none, in points from the sheet's bottom left."""

    left: float
    bottom: float
    right: float
    top: float
    text: str = ""

    def overlaps(self, other):
        wide = min(self.right, other.right) - max(self.left, other.left)
        high = min(self.top, other.top) - max(self.bottom, other.bottom)
        return wide > 1 and high > 1

    def holds(self, other):
        return (self.left - 1 <= other.left and other.right <= self.right + 1
                and self.bottom - 1 <= other.bottom and other.top <= self.top + 1)


def read_font(font, objects):
    """Each glyph's text, and its width as a part of the font's size."""
    codes = objects[re.search(r"/ToUnicode (\d+)", font)[1]].split("endcodespacerange")[1]
    texts = {}
    for first, last, text in re.findall(r"^<(\w+)> (?:<(\w+)> )?<(\w+)>$", codes, re.M):
        for step in range(int(last or first, 16) - int(first, 16) + 1):
            units = (int(text, 16) + step).to_bytes(len(text) // 2, "big")
            texts[int(first, 16) + step] = unicodedata.normalize("NFKC", units.decode("utf-16-be"))

    metrics = objects[re.search(r"/DescendantFonts \[(\d+)", font)[1]]
    widths = dict.fromkeys(texts, re.search(r"/DW ([\d.]+)", metrics)[1])
    listed = "".join(re.findall(r"/W \[(.*)\]", metrics))
    for first, each, last, same in re.findall(r"(\d+) (?:\[(.*?)\]|(\d+) ([\d.]+))", listed):
        widths.update(enumerate(each.split() or [same] * (int(last) - int(first) + 1), int(first)))
    return {glyph: (text, float(widths[glyph]) / 1000) for glyph, text in texts.items()}


def around(points):
    xs, ys = zip(*points)
    return Mark(min(xs), min(ys), max(xs), max(ys))


def read_sheet(drawing, fonts):
    """The outlines on a sheet, and the lines of text that nothing cuts off or is drawn over."""
    states = [((1, 1, 0, 0), [])]  # The scale and the shift, and the boxes that clip.
    lines, outlines, path = [], [], []
    for step in re.findall(r"[^\n]+?(?: re| Td| Tj|$)", drawing, re.M):
        *operands, operator = step.split()
        numbers = [float(it) for it in operands if re.fullmatch(r"-?[\d.]+", it)]
        (wide, high, across, up), clips = states[-1]

        def place(x, y):
            return x * wide + across, y * high + up

        if operator == "q":
            states.append(states[-1])
        elif operator == "Q":
            states.pop()
        elif operator == "cm":
            states[-1] = (numbers[0] * wide, numbers[3] * high, *place(*numbers[4:])), clips
        elif operator in ("m", "l", "c"):
            path.append(place(*numbers[-2:]))
        elif operator == "re":
            x, y, width, height = numbers
            path += [place(x, y), place(x + width, y + height)]
        elif operator == "n":
            states[-1], path = (states[-1][0], clips + [around(path)]), []
        elif operator in ("f", "f*"):
            # A border is filled as a whole box, through a clip that leaves only its edge.
            if len(clips) == 1:
                lines = [line for line in lines if not line.overlaps(around(path))]
            path = []
        elif operator == "S":
            outlines.append(around(path))
            path = []
        elif operator == "BT":
            text, corners = "", []
        elif operator == "Tf":
            font, size = fonts[operands[0]], numbers[0]
        elif operator == "Tm":
            x, y = numbers[4:]
        elif operator == "Td":
            x, y = x + numbers[0], y - numbers[1]
        elif operator == "Tj":
            glyphs = [font[int(code, 16)] for code in re.findall(r"\w{4}", operands[0])]
            text += "".join(letter for letter, _ in glyphs)
            corners += [place(x, y), place(x + size * sum(it for _, it in glyphs), y - size * 0.7)]
        elif operator == "ET":
            line = around(corners)
            line.text = text
            is_clear = all(clip.holds(line) for clip in clips) and not any(map(line.overlaps, lines))
            lines = [other for other in lines if not other.overlaps(line)] + [line] * is_clear

    return sorted(lines, key=lambda line: (-round(line.bottom), line.left)), outlines


def read_sheets(pdf):
    objects = {}
    for number, body in re.findall(rb"(\d+) 0 obj\n(.*?)\nendobj", pdf, re.S):
        stream = re.search(rb"FlateDecode.*?stream\n(.*)\nendstream", body, re.S)
        objects[number.decode()] = (zlib.decompress(stream[1]) if stream else body).decode("latin1")

    for page in objects.values():
        if page.startswith("<</Type /Page\n"):
            names = re.findall(r"(/F\d+) (\d+) 0 R", page)
            fonts = {name: read_font(objects[number], objects) for name, number in names}
            yield read_sheet(objects[re.search(r"/Contents (\d+)", page)[1]], fonts)
