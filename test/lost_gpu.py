#!/usr/bin/env python3
"""Crashes Chromium's GPU while the built page is saving its poster.

A page test can't do that, since each of its steps waits for the GPU to finish.
"""
import functools, http.server, json, os, shutil, subprocess, sys, tempfile, threading, time

APOLOGY = "The picture couldn't be saved."

# Runs before the page. It can hold up one of the page's waits, and notes what the page says.
SPY = """
const spy = window.spy = { said: [], lettering: [], losses: 0 }

function holdable(stage, owner, name) {
  const real = owner[name]
  owner[name] = async function (...given) {
    if (spy.holdAt == stage) await new Promise((go, stop) => spy.held.push({ go, stop }))
    return real.apply(this, given)
  }
}
holdable("reading", GPUBuffer.prototype, "mapAsync")
holdable("encoding", OffscreenCanvas.prototype, "convertToBlob")
holdable("restarting", GPU.prototype, "requestAdapter")
spy.hold = stage => { spy.holdAt = stage; spy.held = [] }
spy.release = () => { spy.holdAt = null; spy.held.forEach(held => held.go()) }
spy.refuse = () => {
  spy.holdAt = null
  spy.held.forEach(held => held.stop(new DOMException("The GPU has gone.", "AbortError")))
}

// A canvas that has lost its GPU makes a clear picture.
spy.isOnPaper = async png => {
  const pen = new OffscreenCanvas(1, 1).getContext("2d", { willReadFrequently: true })
  pen.drawImage(await createImageBitmap(new Blob([Uint8Array.from(png)])), 0, 0)
  return pen.getImageData(0, 0, 1, 1).data.join() == "241,232,212,255"
}

const { requestDevice } = GPUAdapter.prototype
GPUAdapter.prototype.requestDevice = async function (...given) {
  const device = await requestDevice.apply(this, given)
  device.lost.then(() => spy.losses++)
  return device
}

const { fillText } = OffscreenCanvasRenderingContext2D.prototype
OffscreenCanvasRenderingContext2D.prototype.fillText = function (text, ...place) {
  spy.lettering.push(text)
  fillText.call(this, text, ...place)
}

const toasts = new Set()
new MutationObserver(() => document.querySelectorAll("[data-kind]").forEach(toast => {
  if (!toasts.has(toast)) spy.said.push(toast.textContent.replace("×", ""))
  toasts.add(toast)
})).observe(document, { childList: true, subtree: true })

// Drawing in software is slow, and the page tests look at the pictures.
GPURenderPassEncoder.prototype.draw = GPURenderPassEncoder.prototype.drawIndexed = () => {}

spy.caption = () => document.querySelector("figcaption")?.textContent ?? ""
spy.press = label => {
  const caption = spy.caption()
  const buttons = [...document.querySelectorAll("button")]
  buttons.find(it => (it.ariaLabel ?? it.textContent.trim()) == label).click()
  return caption
}
"""


class Page:
    """A tab of Chromium, driven over the DevTools pipe."""

    def __init__(self, chromium, folder):
        self.downloads = os.path.join(folder, "downloads")
        os.mkdir(self.downloads)
        self.browser = subprocess.Popen(
            ["sh", "-c", 'exec "$@" 3<&0 4>&1 >/dev/null 2>&1', "sh", chromium, "--headless",
             "--no-sandbox", "--remote-debugging-pipe", f"--user-data-dir={folder}/profile",
             "--window-size=500,400", "--enable-unsafe-webgpu", "--use-webgpu-adapter=swiftshader",
             "--enable-features=Vulkan", "--use-vulkan=swiftshader", "--use-angle=swiftshader",
             "--disable-gpu-process-crash-limit", "--disable-domain-blocking-for-3d-apis"],
            stdin=subprocess.PIPE, stdout=subprocess.PIPE, bufsize=0)
        self.unread, self.calls, self.session = b"", 0, None

    def call(self, method, **params):
        self.calls += 1
        message = {"id": self.calls, "method": method, "params": params}
        if self.session and not method.startswith("Browser."):
            message["sessionId"] = self.session
        self.browser.stdin.write(json.dumps(message).encode() + b"\0")
        while True:
            while b"\0" not in self.unread:
                self.unread += self.browser.stdout.read(1 << 16) or sys.exit("Chromium has gone")
            text, self.unread = self.unread.split(b"\0", 1)
            reply = json.loads(text)
            if reply.get("id") == self.calls:
                return reply["result"]

    def open(self, address):
        self.call("Browser.setDownloadBehavior", behavior="allowAndName", downloadPath=self.downloads)
        target = self.call("Target.createTarget", url="about:blank")
        self.session = self.call("Target.attachToTarget", flatten=True, **target)["sessionId"]
        self.call("Page.enable")
        self.call("Page.addScriptToEvaluateOnNewDocument", source=SPY)
        self.call("Page.navigate", url=address)
        wait_until("the page is drawn", lambda: self.run("!!document.querySelector('.corner')"))

    def run(self, script):
        reply = self.call("Runtime.evaluate", expression=script, returnByValue=True,
                          awaitPromise=True, userGesture=True)
        assert "exceptionDetails" not in reply, reply
        return reply["result"].get("value")

    def press(self, label):
        """Returns the poster's caption at that moment."""
        return self.run(f"spy.press({json.dumps(label)})")

    def said(self):
        return self.run("spy.said")

    def files(self):
        names = [name for name in os.listdir(self.downloads) if not name.endswith(".crdownload")]
        return [os.path.join(self.downloads, name) for name in names]

    def crash_gpu(self):
        losses = self.run("spy.losses")
        self.call("Browser.crashGpuProcess")
        wait_until("the GPU is lost", lambda: self.run("spy.losses") > losses)

    def wait_for_a_burst(self):
        self.press("Fire")
        sparks = "Number(spy.caption().split(' ')[3]?.replaceAll(',', ''))"
        wait_until("a shell has burst", lambda: self.run(f"{sparks} > 1000"))


def wait_until(what, is_so):
    deadline = time.monotonic() + 120
    while not is_so():
        assert time.monotonic() < deadline, f"gave up waiting until {what}"
        time.sleep(0.05)


def expect_one_picture(page, caption):
    wait_until("the file has come", page.files)
    [file] = page.files()
    with open(file, "rb") as png:
        picture = png.read()
    assert picture.startswith(b"\x89PNG") and page.run(f"spy.isOnPaper({list(picture)})")
    os.remove(file)
    assert page.run("spy.lettering.at(-1)") == caption


# Each case has its steps, and whether they end in a file, an apology or neither.
CASES = [
    ("hold-reading save crash release", "apology"),
    ("hold-reading save refuse crash", "apology"),
    ("hold-reading save save close crash release open", "apology"),
    ("hold-encoding save crash release", "file"),
    ("hold-encoding save crash refuse", "apology"),
    ("hold-restarting crash save release", "apology"),
    ("crash", "neither"),
]


def try_case(page, steps, outcome):
    """Whenever the GPU goes, a save ends in one whole file or one apology, and the next one works."""
    page.run("spy.said = []; spy.held = null")
    for step in steps.split():
        if step.startswith("hold-"):
            page.run(f"spy.hold('{step.removeprefix('hold-')}')")
        elif step == "save":
            caption = page.press("Save as a picture")
            wait_until("the page is held up", lambda: page.run("spy.held?.length != 0"))
        elif step == "crash":
            page.crash_gpu()
        elif step in ("release", "refuse"):
            page.run(f"spy.{step}()")
        else:
            page.press({"close": "Close", "open": "Poster"}[step])

    page.wait_for_a_burst()
    apologies = [APOLOGY] if outcome == "apology" else []
    if outcome == "file":
        expect_one_picture(page, caption)
    assert (page.files(), page.said()) == ([], apologies), (steps, page.files(), page.said())

    expect_one_picture(page, page.press("Save as a picture"))
    assert page.said() == apologies, (steps, page.said())


class QuietHandler(http.server.SimpleHTTPRequestHandler):
    def log_message(self, *_):
        pass


def main():
    names = [os.environ.get("CHROME_PATH", ""), "chromium", "chromium-browser", "google-chrome"]
    chromium = next(filter(None, map(shutil.which, names)), None) or sys.exit("Chromium is needed")
    handler = functools.partial(QuietHandler, directory=os.environ["SITE"])
    server = http.server.ThreadingHTTPServer(("127.0.0.1", 0), handler)
    threading.Thread(target=server.serve_forever, daemon=True).start()
    with tempfile.TemporaryDirectory(ignore_cleanup_errors=True) as folder:
        page = Page(chromium, folder)
        try:
            page.open(f"http://127.0.0.1:{server.server_port}/")
            page.press("Poster")
            page.wait_for_a_burst()
            for steps, outcome in CASES:
                try_case(page, steps, outcome)
        finally:
            # Chromium quits when its pipe closes.
            page.browser.stdin.close()
            page.browser.wait(60)


main()
