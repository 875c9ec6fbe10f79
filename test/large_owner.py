#!/usr/bin/env python3
"""Has an agency's 600 pictures block 40 proposals, and times every screen that shows them in
Chromium, and what rights staff do on the agency's. It goes by the processor time of the page's
thread, so that a busy machine doesn't fail it, and prints the time on the clock too."""
import fcntl
import json
import os
import shutil
import subprocess
import sys
import tempfile
import time
from contextlib import contextmanager

from built_server import URL, at_once, call, cookies, signed_in

PICTURES = 600
RUNS = 40
SECONDS_TO_OPEN = 2.0
SECONDS_FOR_OTHER_SCREENS = 5.0  # A run's own screen draws all 600 of its rows.
SECONDS_PER_KEY = 0.2


def add_agency():
    agency = call("owners/add", details={"name": "Agency"})
    forms = [{"details": {"title": f"Picture {n:03}"}, "owner_id": agency} for n in range(PICTURES)]
    pictures = at_once(lambda form: call("pictures/add", picture=form), forms)
    dates = {"first_day": "2029-01-01", "last_day": "2029-12-31"}
    details = {"reference": "A-1", "terms": {"territory": "worldwide", "copy_limit": 1000, **dates}}
    agreement_id = call("agreements/add", owner_id=agency, picture_ids=pictures, details=details)
    edition_id = call("editions/add", based_on=None, details={"title": "Book", "name": "1st"})
    call("editions/add_pictures", id=edition_id, picture_ids=pictures)
    for copies in range(101, 101 + RUNS):
        printing = {"country": "kenya", "date": "2999-06-01", "copies": copies}
        run_id = call("runs/propose", edition_id=edition_id, printing=printing)
    screens = ["/", "/editions", "/pictures", "/licenses", "/owners"]
    screens += [f"/editions/{edition_id}", f"/editions/{edition_id}?tab=pictures"]
    screens += [f"/runs/{run_id}", f"/pictures/{pictures[0]}", f"/agreements/{agreement_id}"]
    return agency, screens


class Tab:
    """A tab in Chromium, which is driven through its DevTools pipe."""

    def __init__(self, commands, replies):
        self.commands, self.replies, self.unread = commands, replies, b""
        self.last_id, self.session = 0, {}
        target = self.send("Target.createTarget", url="about:blank")
        self.session = self.send("Target.attachToTarget", flatten=True, **target)
        window = {"width": 1280, "height": 900, "deviceScaleFactor": 1, "mobile": False}
        self.send("Emulation.setDeviceMetricsOverride", **window)
        self.send("Performance.enable", timeDomain="threadTicks")
        for cookie in cookies.cookiejar:
            self.send("Network.setCookie", url=URL, name=cookie.name, value=cookie.value)

    def send(self, method, **params):
        self.last_id += 1
        command = {"id": self.last_id, "method": method, "params": params, **self.session}
        os.write(self.commands, json.dumps(command).encode() + b"\0")
        while True:
            while b"\0" not in self.unread:
                more = os.read(self.replies, 1 << 20)
                assert more, "Chromium has ended"
                self.unread += more
            message, self.unread = self.unread.split(b"\0", 1)
            reply = json.loads(message)
            if reply.get("id") == self.last_id:
                assert "result" in reply, reply
                return reply["result"]

    def run(self, script):
        options = {"awaitPromise": True, "returnByValue": True}
        reply = self.send("Runtime.evaluate", expression=script, **options)
        assert "exceptionDetails" not in reply, reply
        return reply["result"].get("value")

    def texts(self, selector):
        return self.run(f"[...document.querySelectorAll({selector!r})].map(it => it.textContent)")

    def click(self, selector, text=""):
        found = f"[...document.querySelectorAll({selector!r})]"
        self.run(f"{found}.findLast(it => it.textContent.includes({text!r})).click()")

    def wait_for(self, selector, is_there=True):
        deadline = time.monotonic() + 120
        while self.run(f"!!document.querySelector({selector!r})") != is_there:
            assert time.monotonic() < deadline, f"gave up waiting on {selector}"
            time.sleep(0.02)
        self.run("new Promise(done => requestAnimationFrame(() => setTimeout(done)))")

    def seconds_busy(self):
        metrics = self.send("Performance.getMetrics")["metrics"]
        return next(it["value"] for it in metrics if it["name"] == "TaskDuration")

    @contextmanager
    def within(self, limit, step):
        busy, start = self.seconds_busy(), time.monotonic()
        yield
        busy = self.seconds_busy() - busy
        print(f"{step} took {time.monotonic() - start:.2f} s, of which {busy:.2f} s in the page")
        assert busy <= limit, f"{step} kept the page busy for {busy:.1f} s"


@contextmanager
def open_tab(chromium):
    (its_commands, commands), (replies, its_replies) = os.pipe(), os.pipe()

    def give_pipes():
        spares = [fcntl.fcntl(it, fcntl.F_DUPFD_CLOEXEC, 10) for it in (its_commands, its_replies)]
        os.dup2(spares[0], 3)
        os.dup2(spares[1], 4)

    with tempfile.TemporaryDirectory(ignore_cleanup_errors=True) as profile:
        flags = ["--headless", "--no-sandbox", "--no-proxy-server", "--remote-debugging-pipe"]
        command = [chromium, *flags, "--lang=en-US", f"--user-data-dir={profile}"]
        with subprocess.Popen(
            command, preexec_fn=give_pipes, close_fds=False, stderr=subprocess.DEVNULL
        ) as browser:
            os.close(its_commands)
            os.close(its_replies)
            try:
                yield Tab(commands, replies)
            finally:
                browser.terminate()


def open_screen(tab, address, limit):
    """It follows a link, since loading a page would reset the count of processor time."""
    tab.send("Page.navigate", url=f"{URL}/account")
    tab.wait_for("main form")
    tab.run("document.querySelector('main h1').id = 'left'")
    with tab.within(limit, f"opening {address}"):
        tab.run(f"Object.assign(document.querySelector('.brand'), {{href: {address!r}}}).click()")
        tab.wait_for("main h1:not(#left)")


def reach_last_picture(tab):
    tab.click("nav[aria-label=Runs] button", "4")
    tab.click("nav[aria-label=Pictures] button", "60")
    tab.wait_for(".panel:last-of-type [aria-label='Page 60'][aria-current]")
    assert tab.texts(".panel header a")[-1].startswith(f"{100 + RUNS} copies")
    assert tab.texts(".blockers a")[-1] == f"Picture {PICTURES - 1}"
    assert tab.texts(".blockers li:last-child .unmet")[-1] == "Until Dec 31, 2029"


def try_agreement_form(tab):
    with tab.within(SECONDS_TO_OPEN, "opening the form"):
        tab.click("button", "Enter an agreement")
        tab.wait_for("dialog form input:focus")
    assert tab.texts(".ticks span[role=status]") == [f"{PICTURES} of {PICTURES} ticked"]
    with tab.within(10 * SECONDS_PER_KEY, "typing ten characters"):
        for character in "A-2 (2030)":
            tab.send("Input.dispatchKeyEvent", type="keyDown", key=character, text=character)
            tab.wait_for("dialog form input:focus")
    assert tab.run("document.activeElement.value") == "A-2 (2030)"
    with tab.within(SECONDS_TO_OPEN, "closing the form"):
        tab.click("dialog button", "Cancel")
        tab.wait_for("dialog form", is_there=False)


def send_letter(tab, agency):
    with tab.within(SECONDS_TO_OPEN, "opening the letter"):
        tab.click("button", "Write to them")
        tab.wait_for(".letter")
    paragraphs = [it.splitlines() for it in tab.texts(".letter")[0].split("\n\n")[2:-2]]
    assert [it[0].split()[2] for it in paragraphs] == [f"{101 + n}" for n in range(RUNS)]
    assert all(it[1:] == [f"- Picture {n:03}" for n in range(PICTURES)] for it in paragraphs)
    with tab.within(SECONDS_TO_OPEN, "sending and closing the letter"):
        tab.click("dialog button", "I've sent it")
        tab.wait_for(".letter", is_there=False)
        tab.wait_for(".panel .badge.primary")
    waiting = call("requests/of_owner", owner_id=agency)["waiting"]
    assert sum(bool(it.get("asked_at")) for it in waiting) == RUNS


chromium = shutil.which("chromium") or shutil.which("chromium-browser")
if not chromium:
    with open(os.environ["SKIP_FILE"], "w") as reason:
        reason.write("Chromium isn't on the PATH")
    sys.exit()

with signed_in():
    agency, screens = add_agency()
    with open_tab(chromium) as tab:
        for address in screens:
            open_screen(tab, address, SECONDS_FOR_OTHER_SCREENS)
        open_screen(tab, f"/owners/{agency}", SECONDS_TO_OPEN)
        try_agreement_form(tab)
        reach_last_picture(tab)
        send_letter(tab, agency)
