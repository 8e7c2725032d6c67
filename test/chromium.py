"""Drives the built site in Chromium, in real time, which a page test can't."""
import contextlib, functools, http.server, json, os, shutil, subprocess, tempfile, threading, time


class Quiet(http.server.SimpleHTTPRequestHandler):
    def log_message(self, *_):
        pass


class Browser:
    def __init__(self, site, profile):
        self.server = http.server.ThreadingHTTPServer(
            ("127.0.0.1", 0), functools.partial(Quiet, directory=site))
        threading.Thread(target=self.server.serve_forever, daemon=True).start()
        program = os.environ.get("CHROME_PATH") or os.environ.get("CHROME") or shutil.which("chromium")

        # Chromium takes commands on descriptor 3, and answers on 4.
        self.process = subprocess.Popen(
            ["sh", "-c", 'exec "$@" 3<&0 4>&1 >/dev/null', "sh", program, "--headless", "--no-sandbox",
             "--remote-debugging-pipe", "--window-size=1280,900", f"--user-data-dir={profile}"],
            stdin=subprocess.PIPE, stdout=subprocess.PIPE, stderr=subprocess.DEVNULL)
        self.unread, self.sent = b"", 0

    def call(self, method, session=None, **params):
        self.sent += 1
        command = {"id": self.sent, "method": method, "params": params}
        if session:
            command["sessionId"] = session
        self.process.stdin.write(json.dumps(command).encode() + b"\0")
        self.process.stdin.flush()
        while True:
            while b"\0" not in self.unread:
                more = self.process.stdout.read1()
                assert more, "Chromium has gone"
                self.unread += more
            text, self.unread = self.unread.split(b"\0", 1)
            message = json.loads(text)
            if message.get("id") == self.sent:
                assert "error" not in message, message
                return message["result"]


@contextlib.contextmanager
def browser(site):
    with tempfile.TemporaryDirectory(ignore_cleanup_errors=True) as profile:
        opened = Browser(site, profile)
        try:
            yield opened
        finally:
            opened.process.terminate()
            opened.process.wait()
            opened.server.shutdown()


HELPERS = """
  const all = selector => [...document.querySelectorAll(selector)];
  const texts = selector => all(selector).map(it => it.textContent.trim());
  const press = label =>
    all("button").findLast(it => (it.ariaLabel ?? it.textContent.trim()) == label).click();
  const frame = () => new Promise(done => requestAnimationFrame(() => setTimeout(done)));
  const drop = files => {
    const dataTransfer = new DataTransfer();
    for (const file of files) dataTransfer.items.add(file);
    all(".app")[0].dispatchEvent(new DragEvent("drop", { dataTransfer, bubbles: true, cancelable: true }));
  };
  const submit = (field, text) => {
    field.value = text;
    field.dispatchEvent(new InputEvent("input", { bubbles: true }));
    field.form.requestSubmit();
    return field;
  };
  const addClass = name => submit(all("form input").at(-1), name);
  const ask = request => new Promise(done => request.onsuccess = () => done(request.result));
  const storedFiles = async mode => {
    const database = await ask(indexedDB.open((await indexedDB.databases())[0].name));
    return database.transaction("files", mode).objectStore("files");
  };
  const committed = files => new Promise(done => files.transaction.oncomplete = done);
"""


class Tab:
    def __init__(self, browser):
        self.browser = browser
        address = f"http://127.0.0.1:{browser.server.server_port}/"
        target = browser.call("Target.createTarget", url="about:blank", newWindow=True)["targetId"]
        self.session = browser.call("Target.attachToTarget", targetId=target, flatten=True)["sessionId"]
        self.call("Page.navigate", url=address)
        self.wait_for('all("#stage").length')

    def call(self, method, **params):
        return self.browser.call(method, self.session, **params)

    def run(self, body):
        answer = self.call("Runtime.evaluate", expression=f"(async () => {{ {HELPERS} {body} }})()",
                           awaitPromise=True, returnByValue=True)
        assert "exceptionDetails" not in answer, answer
        return answer["result"].get("value")

    def wait_for(self, condition, seconds=120):
        deadline = time.time() + seconds
        while not self.run(f"return {condition}"):
            assert time.time() < deadline, f"never true: {condition}"
            time.sleep(0.02)

    def wait_until_added(self, seconds=120):
        """Waits until each file that has been dropped is added or refused."""
        self.wait_for('all(".files-done").length && !texts("[role=status]").includes("Adding photos…")', seconds)

    def add_photos(self, files, seconds=120):
        """Drops the files that a script's expression gives, and waits for them."""
        self.run(f"drop({files}); await frame()")
        self.wait_until_added(seconds)
