#!/usr/bin/env python3
"""Measures the chart's text in Chromium. A page test can't set the browser's font, so this does."""
import functools
import http.server
import json
import os
import shutil
import subprocess
import sys
import tempfile
import threading
import time

# Lists what's wrong with the layout. It measures the letters, which can spill out of their boxes.
FIND_FAULTS = """(() => {
  const all = selector => [...document.querySelectorAll(selector)];
  const box = selector => document.querySelector(selector).getBoundingClientRect();
  const letters = element => {
    const range = document.createRange();
    range.selectNodeContents(element);
    return range.getBoundingClientRect();
  };
  const meet = (a, b, gap = 0) =>
    a.left < b.right + gap && b.left < a.right + gap && a.top < b.bottom && b.top < a.bottom;

  const faults = [], panel = box(".stage");
  const caption = all(".caption :is(p, h2, dt, dd)"), months = all(".months span");
  if (caption.length != 11 || months.length < 36) faults.push("some of the text is missing");
  for (const part of caption) {
    const it = letters(part), name = part.textContent;
    if (it.left < panel.left || it.right > panel.right || it.top < panel.top || it.bottom > panel.bottom)
      faults.push(`"${name}" runs off the panel`);
    if (meet(it, box(".threads"))) faults.push(`"${name}" is among the threads`);
    for (const other of all(".days, .bars, .bars text, .months span, .today span"))
      if (meet(it, other.getBoundingClientRect())) faults.push(`"${name}" is over the calendars`);
  }

  for (const group of [all(".caption :is(dt, dd)"), months]) {
    const found = group.map(letters);
    group.forEach((a, i) => group.slice(0, i).forEach((b, j) => {
      if (a.parentNode != b.parentNode && meet(found[i], found[j], 2))
        faults.push(`"${b.textContent}" touches "${a.textContent}"`);
    }));
  }

  return faults;
})()"""


class Browser:
    """Drives one tab over DevTools' pipe, which needs no library."""

    def __init__(self, chromium, profile, address):
        flags = ["--headless", "--remote-debugging-pipe", f"--user-data-dir={profile}"]
        if os.environ.get("STET_NO_BROWSER_SANDBOX") or os.getuid() == 0:
            flags.append("--no-sandbox")
        self.process = subprocess.Popen(
            ["sh", "-c", 'exec "$@" 3<&0 4>&1 >/dev/null 2>&1', "sh", chromium, *flags],
            stdin=subprocess.PIPE,
            stdout=subprocess.PIPE,
        )
        self.address, self.unread, self.calls, self.session = address, b"", 0, {}
        target = self.call("Target.createTarget", url="about:blank")
        self.session = self.call("Target.attachToTarget", flatten=True, **target)
        self.call("Page.enable")

    def call(self, method, **params):
        self.calls += 1
        request = {"id": self.calls, "method": method, "params": params, **self.session}
        self.process.stdin.write(json.dumps(request).encode() + b"\0")
        self.process.stdin.flush()
        while True:
            while b"\0" not in self.unread:
                self.unread += self.process.stdout.read1() or sys.exit("Chromium has stopped.")
            message, self.unread = self.unread.split(b"\0", 1)
            reply = json.loads(message)
            if reply.get("id") == self.calls:
                assert "error" not in reply and "exceptionDetails" not in reply["result"], reply
                return reply["result"]

    def run(self, script):
        answer = self.call("Runtime.evaluate", expression=script, awaitPromise=True, returnByValue=True)
        return answer["result"].get("value")

    def act(self, script):
        self.run(f"{{ {script} }}; new Promise(requestAnimationFrame)")

    def open_on(self, date):
        """Opens the page at noon on that date, with no advances."""
        setup = self.call(
            "Page.addScriptToEvaluateOnNewDocument",
            source=f"localStorage.clear(); Date.now = () => Date.parse('{date}T12:00')",
        )
        self.call("Page.navigate", url=self.address)
        deadline = time.monotonic() + 60
        while not self.run("!!document.querySelector('.caption')"):
            assert time.monotonic() < deadline, "the page didn't open"
            time.sleep(0.05)
        self.call("Page.removeScriptToEvaluateOnNewDocument", **setup)

    def click(self, label, within="body"):
        buttons = f"[...document.querySelectorAll('{within} button')]"
        self.act(f"{buttons}.find(it => it.textContent == '{label}').click()")

    def type(self, selector, text):
        self.act(f"""
          const field = document.querySelector('{selector}');
          field.value = '{text}';
          for (const name of ['input', 'change']) field.dispatchEvent(new Event(name, {{ bubbles: true }}));
        """)

    def select(self, calendar, first, last):
        for label, text in [("Calendar", calendar), ("From", first), ("To", last)]:
            self.type(f"[aria-label={label}]", text)
        self.click("Select")

    def take(self, amount, date):
        self.type(".need input", amount)
        self.type(".need [type=date]", date)
        self.click("Take this advance", within=".need")
        self.click("Confirm")

    def faults(self, scene, sizes):
        found = []
        for font, width in sizes:
            self.call("Page.setFontSizes", fontSizes={"standard": font})
            self.call(
                "Emulation.setDeviceMetricsOverride", width=width, height=900, deviceScaleFactor=1, mobile=False
            )
            actual = self.run("[getComputedStyle(document.documentElement).fontSize, innerWidth]")
            assert actual == [f"{font}px", width], actual
            if faults := self.run(FIND_FAULTS):
                found.append(f"{scene}, font {font}, width {width}: {'; '.join(faults[:3])}")
        return found


# Each font gets different widths, so that between them they come close to every change of layout.
EVERY_SIZE = [
    (font, round(390 * 1.15 ** (step + shift)))
    for font in range(16, 25)
    for step, shift in [(0, 0)] + [(step, (font * 4 % 9 + 1) / 9) for step in range(13)]
]


def find_faults(browser):
    browser.open_on("2027-01-08")
    browser.click("All sales")
    yield from browser.faults("All sales", [(24, 390), (24, 800), (24, 1280), (24, 1920)] + EVERY_SIZE)
    browser.take("400,000", "2027-01-11")
    yield from browser.faults("After a large advance", [(16, 1280)] + EVERY_SIZE)

    # The books are full, so these are the longest figures, under the longest story.
    browser.open_on("2028-12-29")
    browser.type(".early [type=range]", "500")
    browser.select("deposits", "2027-12-01", "2029-12-31")
    yield from browser.faults("Every deposit", EVERY_SIZE)

    # The sales calendar is at its longest, and a way to pay lengthens the caption's first line.
    browser.open_on("2027-05-31")
    browser.type(".masthead select", "credit_long")
    browser.take("1,000,000", "2027-06-01")
    browser.click("All sales")
    yield from browser.faults("Everything advanced", EVERY_SIZE)


class QuietHandler(http.server.SimpleHTTPRequestHandler):
    def log_message(self, *_):
        pass


def main():
    names = [os.environ.get("CHROME_PATH"), os.environ.get("CHROME"), "chromium", "google-chrome"]
    chromium = next(filter(None, map(shutil.which, filter(None, names))), None)
    if not chromium:
        with open(os.environ["SKIP_FILE"], "w") as reason:
            reason.write("Chromium wasn't found.")
        return

    handler = functools.partial(QuietHandler, directory=os.environ["SITE"])
    server = http.server.ThreadingHTTPServer(("127.0.0.1", 0), handler)
    threading.Thread(target=server.serve_forever, daemon=True).start()
    with tempfile.TemporaryDirectory(ignore_cleanup_errors=True) as profile:
        browser = Browser(chromium, profile, f"http://127.0.0.1:{server.server_port}/")
        try:
            faults = list(find_faults(browser))
        finally:
            browser.process.terminate()
            browser.process.wait()

    if faults:
        sys.exit("\n".join([f"{len(faults)} layouts have faults, such as these:", *faults[:20]]))


if __name__ == "__main__":
    main()
