#!/usr/bin/env python3
# Restarts Chromium's graphics process under the built page, which a page test can't do.
import functools, http.server, json, os, shutil, subprocess, sys, tempfile, threading, time

PATIENCE = 30  # seconds
RING = [(488.7, 319.8), (469.2, 324.2)]

# The canvas is accelerated, on a GPU that's drawn in software.
FLAGS = """--headless --no-sandbox --remote-debugging-pipe --window-size=1024,768
    --force-prefers-reduced-motion --enable-gpu --use-gl=angle --use-angle=swiftshader
    --enable-unsafe-swiftshader --ignore-gpu-blocklist --disable-gpu-process-crash-limit""".split()


class Site(http.server.SimpleHTTPRequestHandler):
    def log_message(self, *_):
        pass


class Tab:
    def __init__(self, browser, address):
        self.browser, self.address, self.unread, self.calls, self.session = browser, address, b"", 0, None
        target = self.call("Target.createTarget", url="about:blank")["targetId"]
        self.session = self.call("Target.attachToTarget", targetId=target, flatten=True)["sessionId"]

    def call(self, method, **params):
        self.calls += 1
        message = {"id": self.calls, "method": method, "params": params}
        if self.session and not method.startswith("Browser."):
            message["sessionId"] = self.session
        self.browser.stdin.write(json.dumps(message).encode() + b"\0")
        while True:
            while b"\0" not in self.unread:
                self.unread += self.browser.stdout.read(1 << 20) or sys.exit("Chromium has ended")
            text, self.unread = self.unread.split(b"\0", 1)
            reply = json.loads(text)
            if reply.get("id") == self.calls:
                return reply["result"]

    def run(self, script):
        result = self.call("Runtime.evaluate", expression=script, returnByValue=True, awaitPromise=True)
        assert "exceptionDetails" not in result, result
        return result["result"].get("value")

    def picture(self):
        return self.call("Page.captureScreenshot")["data"]

    # A tile that's left over from another zoom can show through a seam, by one level in 255.
    def are_alike(self, *pictures):
        return self.run(f"""Promise.all({json.dumps(pictures)}.map(async text => {{
            const bytes = Uint8Array.from(atob(text), letter => letter.charCodeAt(0))
            const bitmap = await createImageBitmap(new Blob([bytes]))
            const pen = new OffscreenCanvas(bitmap.width, bitmap.height)
                .getContext('2d', {{willReadFrequently: true}})
            pen.drawImage(bitmap, 0, 0)
            return pen.getImageData(0, 0, bitmap.width, bitmap.height).data
        }})).then(([one, other]) => one.every((level, i) => Math.abs(level - other[i]) <= 1))""")

    def headline(self):
        return self.run("document.querySelector('.notice h2').textContent")

    # Waits until the sky is sharp and nothing moves, and returns the window's picture.
    def settle(self):
        pictures = []

        def is_still():
            is_sharp = self.run("document.querySelector('#sky')?.ariaBusy") == "false"
            pictures.append(self.picture() if is_sharp else None)
            return is_sharp and pictures[-3:] == pictures[-1:] * 3

        expect_soon(is_still, "the page comes to rest")
        return pictures[-1]

    def open(self):
        self.call("Page.navigate", url=self.address)
        self.settle()

    def mouse(self, step, x, y):
        self.call("Input.dispatchMouseEvent", type="mouse" + step, x=x, y=y, button="left", clickCount=1)

    def click_on(self, place):
        left, top, scale = self.run("""(({x, y, width}) => [x, y, sky.clientWidth / width])(
            document.querySelector('.chart .view').getBBox())""")
        for step in ["Pressed", "Released"]:
            self.mouse(step, (place[0] - left) * scale, (place[1] - top) * scale)

    def drag(self, start, end):
        for step, x in [("Pressed", start), ("Moved", end), ("Released", end)]:
            self.mouse(step, x, 100)

    def press(self, label):
        self.run(f"""[...document.querySelectorAll('button')]
            .find(it => (it.ariaLabel ?? it.textContent).trim() == {json.dumps(label)}).click()""")

    def reset_graphics(self):
        self.run("window.lost = false; sky.addEventListener('contextlost', () => lost = true)")
        self.call("Browser.crashGpuProcess")
        expect_soon(lambda: self.run("lost"), "the canvas is lost")


def expect_soon(condition, what):
    deadline = time.monotonic() + PATIENCE
    while not condition():
        if time.monotonic() > deadline:
            sys.exit(f"failed: {what}")
        time.sleep(0.1)


def expect_to_come_back(tab, headline):
    before = tab.settle()
    assert tab.headline() == headline, tab.headline()
    tab.reset_graphics()
    expect_soon(lambda: tab.run("!sky.getContext('2d').isContextLost()"), "the canvas is restored")
    expect_soon(lambda: tab.are_alike(tab.picture(), before), f'the window comes back as it was at "{headline}"')


def check(tab):
    tab.open()
    tab.click_on(RING[0])
    tab.press("Hint")
    expect_to_come_back(tab, "Here’s its twin")

    # What was developed for another view has to come back too.
    def look_around():
        tab.drag(500, 200)
        tab.press("Zoom in")
        picture = tab.settle()
        tab.press("Zoom out")
        tab.drag(200, 500)
        return picture

    tab.click_on(RING[1])
    elsewhere = look_around()
    expect_to_come_back(tab, "The Horseshoe is solved")
    assert tab.are_alike(look_around(), elsewhere), "the sky is as it was after a drag and a zoom"

    tab.press("Hide glare")
    tab.press("Unbend the light")
    expect_to_come_back(tab, "Behind The Horseshoe")

    tab.press("Weigh The Horseshoe")
    tab.press("Hint")
    expect_to_come_back(tab, "Weighing The Horseshoe")

    # This tells the browser not to restore the canvas.
    tab.run("sky.addEventListener('contextlost', event => event.preventDefault())")
    tab.reset_graphics()
    alert = "document.querySelector('.notice [role=alert]')?.textContent ?? ''"
    expect_soon(lambda: "Reload" in tab.run(alert), "the page says to reload")


def main():
    named = os.environ.get("CHROME_PATH") or os.environ.get("CHROME")
    chromium = named or next(filter(None, map(shutil.which, ["chromium", "chromium-browser", "google-chrome"])), None)
    if not chromium:
        with open(os.environ["SKIP_FILE"], "w") as reason:
            reason.write("Chromium wasn't found")
        return

    server = http.server.ThreadingHTTPServer(("127.0.0.1", 0), functools.partial(Site, directory=os.environ["SITE"]))
    threading.Thread(target=server.serve_forever, daemon=True).start()
    with tempfile.TemporaryDirectory(ignore_cleanup_errors=True) as profile:
        # Chromium takes its orders on descriptor 3, and answers on 4. It ends when they're closed.
        plumbing = ["sh", "-c", 'exec "$@" 3<&0 4>&1 </dev/null >/dev/null 2>&1', "sh"]
        command = [*plumbing, chromium, *FLAGS, f"--user-data-dir={profile}"]
        with subprocess.Popen(command, stdin=subprocess.PIPE, stdout=subprocess.PIPE, bufsize=0) as browser:
            check(Tab(browser, f"http://127.0.0.1:{server.server_port}/"))


main()
