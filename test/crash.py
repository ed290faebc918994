#!/usr/bin/env python3
# Her latest changes outlast a crash. A page test can't kill its browser, so this starts its own.
import contextlib, functools, http.server, json, os, shutil, signal, subprocess, tempfile, threading, time

FLOOD = "document.querySelector('.flood input')"


class Browser:
    def __init__(self, profile, url):
        program = os.environ.get("CHROME_PATH") or shutil.which("chromium")
        assert program, "put chromium on PATH, or set CHROME_PATH"

        # Chromium takes commands on descriptor 3, and answers on 4.
        self.process = subprocess.Popen(
            ["sh", "-c", 'exec timeout 180 "$@" 3<&0 4>&1 >/dev/null 2>&1', "sh", program]
            + ["--headless", "--no-sandbox", "--disable-background-networking"]
            + ["--remote-debugging-pipe", f"--user-data-dir={profile}"],
            stdin=subprocess.PIPE, stdout=subprocess.PIPE, start_new_session=True,
        )
        self.session = {}
        tab = self.call("Target.createTarget", url=url)
        self.session = self.call("Target.attachToTarget", **tab, flatten=True)

    def call(self, method, **params):
        command = {"id": 1, "method": method, "params": params, **self.session}
        self.process.stdin.write(json.dumps(command).encode() + b"\0")
        self.process.stdin.flush()
        while True:
            reply = json.loads(b"".join(iter(lambda: self.process.stdout.read(1) or b"\0", b"\0")))
            if "id" in reply:
                return reply.get("result", {})

    def run(self, code):
        return self.call("Runtime.evaluate", expression=code).get("result", {}).get("value")

    def expect_flood(self, wanted):
        deadline = time.monotonic() + 40
        while (shown := self.run(f"{FLOOD}?.value")) != wanted:
            assert time.monotonic() < deadline, f"the flood is {shown}, and not {wanted}"
            time.sleep(0.1)

    def close(self):
        os.killpg(self.process.pid, signal.SIGKILL)
        self.process.wait()


files = functools.partial(http.server.SimpleHTTPRequestHandler, directory=os.environ["SITE"])
server = http.server.ThreadingHTTPServer(("127.0.0.1", 0), files)
threading.Thread(target=server.serve_forever, daemon=True).start()
url = "http://%s:%d/" % server.server_address

with tempfile.TemporaryDirectory(ignore_cleanup_errors=True) as profile:
    with contextlib.closing(Browser(profile, url)) as browser:
        browser.expect_flood("$500,000,000")

        # The more often a page saves text, the longer Chromium puts off writing it to disk.
        for millions in range(601, 605):
            browser.run(f"{FLOOD}.select()")
            browser.call("Input.insertText", text=f"{millions}m")
            browser.run(f"{FLOOD}.blur()")
            browser.expect_flood(f"${millions},000,000")
            time.sleep(5)

    with contextlib.closing(Browser(profile, url)) as browser:
        browser.expect_flood("$604,000,000")
