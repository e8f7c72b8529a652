"""Drives Chromium through its debugging pipe, for a page that isn't on localhost as a scene's is."""
import fcntl
import json
import os
import shutil
import subprocess
import time

PROGRAM = os.environ.get("CHROME_PATH") or shutil.which("chromium") or shutil.which("chromium-browser")

# The page calls the server only once its script has taken over from what the server drew.
NOTICE_START = "{ const send = fetch; fetch = (...request) => (window.hasStarted = true, send(...request)) }"


def wait_for(expected, ask):
    deadline = time.monotonic() + 20
    while (answer := ask()) != expected:
        assert time.monotonic() < deadline, f"expected {expected}, but got {answer}"
        time.sleep(0.03)


class Chromium:
    """A browser in which `host` is a name for the loopback address."""

    def __init__(self, host):
        (its_input, self.commands), (replies, its_output) = os.pipe(), os.pipe()
        ends = [fcntl.fcntl(end, fcntl.F_DUPFD_CLOEXEC, 10) for end in (its_input, its_output)]
        flags = ["--headless", "--no-sandbox", "--no-proxy-server", "--window-size=1280,900"]
        flags += ["--remote-debugging-pipe", "--user-data-dir=profile", f"--host-resolver-rules=MAP {host} 127.0.0.1"]
        self.process = subprocess.Popen(
            [PROGRAM, *flags],
            stderr=subprocess.DEVNULL,
            close_fds=False,
            preexec_fn=lambda: (os.dup2(ends[0], 3), os.dup2(ends[1], 4)),
        )
        for end in [its_input, its_output, *ends]:
            os.close(end)
        self.replies, self.unread, self.last_id = replies, b"", 0

    def __enter__(self):
        return self

    def __exit__(self, *_):
        self.send("Browser.close")
        self.process.wait()

    def send(self, method, session=None, **params):
        self.last_id += 1
        message = {"id": self.last_id, "method": method, "params": params}
        os.write(self.commands, json.dumps(message | ({"sessionId": session} if session else {})).encode() + b"\0")
        while True:
            while b"\0" not in self.unread:
                more = os.read(self.replies, 1 << 20)
                assert more, "Chromium has stopped"
                self.unread += more
            text, _, self.unread = self.unread.partition(b"\0")
            if (reply := json.loads(text)).get("id") == self.last_id:
                return reply.get("result", {})

    def tab_ids(self):
        return {tab["targetId"] for tab in self.send("Target.getTargets")["targetInfos"] if tab["type"] == "page"}

    def new_tab(self):
        return Tab(self, self.send("Target.createTarget", url="about:blank")["targetId"])


class Tab:
    def __init__(self, browser, tab_id):
        self.browser, self.id = browser, tab_id
        self.session = browser.send("Target.attachToTarget", targetId=tab_id, flatten=True)["sessionId"]
        self.send("Page.enable")
        self.send("Page.addScriptToEvaluateOnNewDocument", source=NOTICE_START)

    def send(self, method, **params):
        return self.browser.send(method, self.session, **params)

    def run(self, script):
        reply = self.send("Runtime.evaluate", expression=script, returnByValue=True, awaitPromise=True, userGesture=True)
        return reply.get("result", {}).get("value")

    def load(self, method, **params):
        self.send("Page.bringToFront")
        self.run("window.isOld = true")
        self.send(method, **params)
        wait_for(True, lambda: self.run("!window.isOld && (window.hasStarted || document.contentType != 'text/html')"))
        return self

    def visit(self, address):
        return self.load("Page.navigate", url=address)

    def reload(self):
        self.load("Page.reload")

    def duplicate(self):
        """The copy starts with this tab's session storage, as one from the tab's menu does."""
        others = self.browser.tab_ids()
        self.run("void window.open()")
        wait_for(1, lambda: len(self.browser.tab_ids() - others))
        return Tab(self.browser, (self.browser.tab_ids() - others).pop()).visit(self.run("location.href"))

    def close(self):
        self.browser.send("Target.closeTarget", targetId=self.id)

    def control(self, label, beside=""):
        return f"""[...document.querySelectorAll('input, button, a')].find(control => control.checkVisibility()
            && (control.previousElementSibling?.textContent ?? '').includes({json.dumps(beside)})
            && (control.ariaLabel ?? (control.labels?.[0] ?? control).innerText).trim() == {json.dumps(label)})"""

    def has(self, label):
        return self.run(f"!!{self.control(label)}")

    def value(self, label):
        return self.run(f"{self.control(label)}?.value")

    def shows(self, text):
        return self.run(f"document.body.innerText.includes({json.dumps(text)})")

    def click(self, label, beside=""):
        """This doesn't use the pointer, since the page drops a quick click on a control that has just come."""
        self.send("Page.bringToFront")
        wait_for(True, lambda: self.run(f"!!{self.control(label, beside)}"))
        self.run(f"(control => {{ control.focus(); control.click() }})({self.control(label, beside)})")

    def press(self, keys):
        self.send("Page.bringToFront")
        for key in keys:
            self.send("Input.dispatchKeyEvent", type="keyDown", key=key, text=key)
            self.send("Input.dispatchKeyEvent", type="keyUp", key=key)
