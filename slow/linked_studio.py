#!/usr/bin/env python3
"""Times the queue, the repair list and a rush, for 40 linked molds and 20 orders, in the built site.

A page test's clock stands still while the page computes, so only this can see the page freeze. It
takes over a minute. From the project's top:

    stet build && python3 slow/linked_studio.py
"""
import functools
import http.server
import json
import os
import subprocess
import tempfile
import threading
import time

SITE = os.environ.get("SITE", "site/tmp/site")
IS_WORKING = 'document.body.innerText.includes("Working out the repairs…")'
IS_PLANNING = 'document.body.innerText.includes("Working out the queue…")'

# The page reads the plain key only until it has saved under one of its own.
KEY = "Object.keys(localStorage).find(key => key.endsWith('/register')) ?? 'register'"
STORED = f"JSON.parse(localStorage.getItem({KEY}))"

# These come from the slow model in the tests of the rules, which really ships each order in turn.
PRESSES = [
    270, 519, 781, 1038, 1297, 1556, 1815, 2073, 2333, 2594, 2849, 3110, 3369, 3628, 3885, 4145,
    4405, 4664, 4920, 5181,
]
SAVINGS = [
    (12, 154), (4, 151), (20, 126), (16, 90), (8, 78), (9, 42), (11, 41), (13, 22), (19, 21),
    (1, 20), (3, 14), (14, 10), (6, 7), (2, 5), (7, 5), (18, 5), (15, 4), (10, 3),
]
EXPECTED = [f"M{n} cavity 1 P{n + 1}: Saves {saved} presses" for n, saved in SAVINGS] + [
    "M5 cavity 1 P6: Saves 1 press",
    "M17 cavity 1 P18: Saves no presses by itself",
]


def register():
    def mold(n):
        layout = [(1, 6), (2, 5), (3, 3), (7, 2)]
        cavities = [{"part": factor * n % 40 + 1} for factor, count in layout for _ in range(count)]
        if n <= 20:
            cavities[0]["condition"] = {"plugged": ""}
        return {"name": f"M{n}", "cavities": cavities, "life": 1_000_000, "presses_done": 0}

    def section(count, record):
        return [[n, {"id": n, **record(n)}] for n in range(1, count + 1)]

    recipe = [[{"part": n, "color": "red"}, 1] for n in range(1, 41)]
    return {
        "parts": section(40, lambda n: {"name": f"P{n}", "shape": "gear"}),
        "stock": [],
        "molds": section(40, mold),
        "toys": section(1, lambda n: {"name": "Toy", "figure": "duck", "recipe": recipe}),
        "orders": section(20, lambda n: {"name": f"Order {n}", "quantities": [[1, 100 * n + 1]]}),
        "shipments": [],
        "next_id": 41,
    }


def with_rush_order(book):
    """Adds a last order with a mold of its own, so that it counts on no surplus of those ahead."""
    records = {
        "parts": {"name": "P41", "shape": "gear"},
        "molds": {"name": "M41", "cavities": [{"part": 41}], "life": 1000, "presses_done": 0},
        "toys": {"name": "Top", "figure": "box", "recipe": [[{"part": 41, "color": "red"}, 1]]},
        "orders": {"name": "Rush", "quantities": [[41, 30]]},
    }
    for section, record in records.items():
        book[section].append([41, {"id": 41, **record}])
    return {**book, "next_id": 42}


def shows(text):
    return f"document.body.innerText.includes({json.dumps(text)})"


class Site(http.server.SimpleHTTPRequestHandler):
    def do_GET(self):
        if not os.path.isfile(self.translate_path(self.path)):
            self.path = "/index.html"
        super().do_GET()

    def log_message(self, *_):
        pass


class Tab:
    """Drives Chromium by its DevTools protocol, whose messages each end with a zero byte."""

    def __init__(self, chromium):
        self.chromium, self.unread, self.count, self.session = chromium, b"", 0, {}
        target = self.call("Target.createTarget", url="about:blank")["targetId"]
        self.session = self.call("Target.attachToTarget", targetId=target, flatten=True)

    def call(self, method, **params):
        self.count += 1
        request = {"id": self.count, "method": method, "params": params, **self.session}
        self.chromium.stdin.write(json.dumps(request).encode() + b"\0")
        self.chromium.stdin.flush()
        while True:
            while b"\0" not in self.unread:
                more = self.chromium.stdout.read1()
                assert more, "Chromium has gone"
                self.unread += more
            message, self.unread = self.unread.split(b"\0", 1)
            reply = json.loads(message)
            if reply.get("id") == self.count:
                return reply["result"]

    def run(self, code):
        return self.call("Runtime.evaluate", expression=code, returnByValue=True)["result"].get("value")

    def expect(self, what, step, condition, seconds):
        """Takes a step, after which the condition has to come true in time."""
        start = time.monotonic()
        step()
        while not self.run(f"Boolean({condition})") and time.monotonic() - start < seconds:
            time.sleep(0.02)
        taken = time.monotonic() - start
        print(f"{taken:6.2f} s  {what}")
        assert taken < seconds, f"that should take under {seconds} s"

    def click(self, selector):
        self.run(f"document.querySelector({json.dumps(selector)}).click()")

    def press(self, **key):
        for kind in ["keyDown", "keyUp"]:
            self.call("Input.dispatchKeyEvent", type=kind, **key)

    def undo(self):
        self.press(key="z", code="KeyZ", modifiers=2)

    def follow(self, address, condition):
        self.expect(f"{address} opens", lambda: self.click(f"a[href='{address}']"), condition, 1)

    def save(self, book):
        saved = json.dumps({"book": book, "is_sample": False})
        self.run(f"localStorage.setItem({KEY}, {json.dumps(saved)})")

    def open_studio(self, url, book):
        def load():
            self.call("Page.navigate", url=f"{url}/toys")

        self.expect("the sample loads", load, shows("Waddling Duck"), 30)
        self.save(book)
        self.expect("the studio loads", load, shows("P40"), 30)

    def finished_list(self):
        self.expect("the list is finished", lambda: None, f"!{IS_WORKING}", 300)
        return self.run("""[...document.querySelectorAll(".repairs li")].map(row =>
            row.querySelector("h3").textContent + ": " + row.querySelector("strong").textContent)""")

    def finished_queue(self):
        self.expect("the queue is finished", lambda: None, f"!{IS_PLANNING}", 60)
        lines = self.run('[...document.querySelectorAll(".order-card hgroup p")].map(p => p.textContent)')
        return [int(line.split()[0].replace(",", "")) for line in lines]


def check(tab, url):
    follow, undo = tab.follow, tab.undo

    def move_last_to_front():
        button = ".order-card:last-child button:last-child"
        tab.run(f"document.querySelector('{button}').focus()")
        tab.expect("an order is moved", lambda: tab.click(button), IS_PLANNING, 1)

    def open_repairs():
        tab.expect("Repairs opens", lambda: tab.click("nav a[href='/repairs']"), IS_WORKING, 1)

    def repair_first():
        tab.expect("a repair is marked", lambda: tab.click(".repairs li button"), IS_WORKING, 1)

    def note_damage():
        tab.run('document.querySelector(".repairs input").focus()')
        tab.call("Input.insertText", text="Rust")
        tab.run("document.activeElement.blur()")

    tab.open_studio(url, register())
    for addresses in [["/orders"], ["/molds"], ["/orders", "/orders/20"]]:
        for address in addresses:
            follow(address, f"location.pathname == '{address}' && {IS_PLANNING}")
        follow("/stock", shows("Parts and stock"))

    follow("/orders", IS_PLANNING)
    assert tab.finished_queue() == PRESSES
    follow("/molds", shows("presses queued"))
    follow("/orders", shows(f"{sum(PRESSES):,} presses for 20 orders"))
    move_last_to_front()
    tab.expect("the move is undone", undo, shows("Undid: Moved Order 20 to place 1."), 1)
    time.sleep(3)
    assert tab.finished_queue() == PRESSES

    open_repairs()
    time.sleep(1)
    follow("/stock", shows("Parts and stock"))
    open_repairs()
    assert tab.finished_list() == EXPECTED

    tab.expect("damage is noted", note_damage, shows("Noted the damage."), 1)
    assert not tab.run(IS_WORKING) and tab.finished_list() == EXPECTED

    repair_first()
    tab.expect("the repair is undone", undo, shows("Undid: Repaired M12 cavity 1."), 1)
    assert tab.finished_list() == EXPECTED

    repair_first()
    assert len(tab.finished_list()) == 19
    tab.expect("that's undone too", undo, IS_WORKING, 1)
    assert tab.finished_list() == EXPECTED

    has_presses = f'document.querySelector(".totals") && {IS_WORKING}'
    tab.expect("an order opens", lambda: tab.click(".effects a[href='/orders/20']"), has_presses, 1)
    assert tab.finished_list()

    follow("/orders", shows("Order 1"))
    follow("/orders/1", shows("Ready"))
    tab.expect("the question opens", lambda: tab.click("header .primary"), shows("Ship Order 1?"), 1)
    tab.expect("it ships", lambda: tab.click("dialog .primary"), shows("101 toys, 270 presses"), 1)
    assert tab.finished_queue() == PRESSES[1:]


def check_rush(tab, url):
    def open_order(address):
        tab.follow("/orders", shows("Rush"))
        tab.follow(address, f"location.pathname == '{address}'")
        tab.expect("its plan is finished", lambda: None, shows("Ship now"), 60)

    def ask(address):
        open_order(address)
        tab.expect("the question opens", lambda: tab.click(".turn button:last-child"), shows("now?"), 1)

    def say_ship():
        tab.click("dialog .primary")

    book = with_rush_order(register())
    tab.open_studio(url, book)
    open_order("/orders/20")
    assert tab.run(shows("Lacking to ship it now"))
    assert tab.run("document.querySelector('.turn button:last-child').disabled")
    ask("/orders/41")
    tab.expect("a rush ships", say_ship, shows("30 toys, 30 presses"), 1)
    tab.expect("the rush is undone", tab.undo, shows("Undid: Shipped Rush out of turn."), 1)

    # This time the register changes behind the question, so the yes has to wait for the queue.
    ask("/orders/41")
    book["parts"][0][1]["name"] = "Renamed"
    tab.save(book)
    tab.expect("a rush waits", say_ship, f"location.pathname == '/orders/41' && {IS_PLANNING}", 1)
    tab.follow("/stock", shows("Parts and stock"))
    tab.expect("it ships after the wait", lambda: None, f"{STORED}.book.shipments.length", 60)
    assert tab.run(f"{STORED}.book.parts[0][1].name") == "Renamed"
    tab.follow("/orders", shows("30 toys, 30 presses"))
    assert tab.finished_queue() == PRESSES


def main():
    server = http.server.ThreadingHTTPServer(("127.0.0.1", 0), functools.partial(Site, directory=SITE))
    threading.Thread(target=server.serve_forever, daemon=True).start()
    command = (
        'exec "${CHROME_PATH:-chromium}" --headless --no-sandbox --remote-debugging-pipe'
        ' --user-data-dir="$0" 3<&0 4>&1 >/dev/null 2>&1'
    )
    for checking in [check_rush, check]:
        with tempfile.TemporaryDirectory(ignore_cleanup_errors=True) as profile:
            pipes = {"stdin": subprocess.PIPE, "stdout": subprocess.PIPE}
            with subprocess.Popen(["sh", "-c", command, profile], **pipes) as chromium:
                try:
                    checking(Tab(chromium), f"http://127.0.0.1:{server.server_port}")
                finally:
                    chromium.terminate()


main()
