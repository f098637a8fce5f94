"""Drives the built page in Chromium, and reads back the sheets that its print dialog saves."""
import base64
import contextlib
import http.server
import json
import pathlib
import re
import subprocess
import tempfile
import threading
import time
import zlib

# Each is the print dialog's name for it, and its width and height in microns.
PAPERS = {"Letter": ("NA_LETTER", 215900, 279400), "A4": ("ISO_A4", 210000, 297000)}


def wait_for(look, what):
    deadline = time.monotonic() + 60
    while not (found := look()):
        assert time.monotonic() < deadline, f"gave up waiting for {what}"
        time.sleep(0.02)
    return found


def serve(site):
    class Handler(http.server.SimpleHTTPRequestHandler):
        def translate_path(self, path):
            file = site / path.lstrip("/")
            return str(file if file.is_file() else site / "index.html")

        def handle(self):
            # A tab that moves on drops the requests that it no longer needs.
            with contextlib.suppress(ConnectionError):
                super().handle()

        def log_message(self, *_):
            pass

    server = http.server.ThreadingHTTPServer(("127.0.0.1", 0), Handler)
    threading.Thread(target=server.serve_forever, daemon=True).start()
    return f"http://127.0.0.1:{server.server_port}/"


@contextlib.contextmanager
def open_tab(chromium, paper):
    """The tab's print dialog is set to save a PDF on that paper, without asking."""
    with tempfile.TemporaryDirectory(ignore_cleanup_errors=True) as folder:
        name, width, height = PAPERS[paper]
        settings = {
            "version": 2,
            "recentDestinations": [{"id": "Save as PDF", "origin": "local", "account": ""}],
            "mediaSize": {"name": name, "width_microns": width, "height_microns": height},
            "isHeaderFooterEnabled": False,
        }
        profile = pathlib.Path(folder, "Default")
        profile.mkdir()
        (profile / "Preferences").write_text(json.dumps({
            "printing": {"print_preview_sticky_settings": {"appState": json.dumps(settings)}},
            "savefile": {"default_directory": folder},
        }))

        # --headless has no print dialog, so this is the whole browser, on a screen that isn't there.
        command = [
            chromium, "--ozone-platform=headless", "--ozone-override-screen-size=1280,900",
            "--kiosk-printing", "--remote-debugging-pipe", f"--user-data-dir={folder}",
            "--no-sandbox", "--no-first-run", "--disable-gpu", "--disable-background-networking",
        ]
        pipes = ["sh", "-c", 'exec "$@" 3<&0 4>&1 </dev/null >/dev/null 2>&1', "sh"]
        with subprocess.Popen(pipes + command, stdin=subprocess.PIPE, stdout=subprocess.PIPE) as browser:
            try:
                yield Tab(browser, pathlib.Path(folder), paper)
            finally:
                browser.terminate()


class Tab:
    def __init__(self, browser, folder, paper):
        self.browser, self.folder, self.paper = browser, folder, paper
        self.calls, self.unread, self.session = 0, b"", {}
        target = self.call("Target.createTarget", url="about:blank")
        self.session = self.call("Target.attachToTarget", flatten=True, **target)

    def call(self, method, **params):
        self.calls += 1
        message = {"id": self.calls, "method": method, "params": params, **self.session}
        self.browser.stdin.write(json.dumps(message).encode() + b"\0")
        self.browser.stdin.flush()
        while True:
            while b"\0" not in self.unread:
                more = self.browser.stdout.read1()
                assert more, "Chromium has gone"
                self.unread += more
            text, self.unread = self.unread.split(b"\0", 1)
            reply = json.loads(text)
            if reply.get("id") == self.calls:
                assert "result" in reply, reply
                return reply["result"]

    def use(self, name, code):
        """Waits for the control whose text begins with `name`, and runs `code` on it."""
        script = f"""{{
          const it = [...document.querySelectorAll("button, a, label, [role=option]")]
            .find(it => it.textContent.trim().startsWith({json.dumps(name)}));
          if (it) {{ {code}; new Promise(done => setTimeout(done, 0, true)) }}
        }}"""
        run = lambda: self.call("Runtime.evaluate", expression=script, awaitPromise=True, userGesture=True)
        wait_for(lambda: run()["result"].get("value"), name)

    def click(self, name):
        self.use(name, "it.click()")

    def type(self, name, text):
        self.use(name, "it.control.focus()")
        self.call("Input.insertText", text=text)

    def print_by_button(self, name):
        self.click(name)
        is_whole = lambda file: file.read_bytes().rstrip().endswith(b"%%EOF")
        [file] = wait_for(lambda: list(filter(is_whole, self.folder.glob("*.pdf"))), "the PDF")
        pdf = file.read_bytes()
        file.unlink()
        return read_sheets(pdf)

    def print_by_browser(self):
        _, width, height = PAPERS[self.paper]
        reply = self.call("Page.printToPDF", paperWidth=width / 25400, paperHeight=height / 25400)
        return read_sheets(base64.b64decode(reply["data"]))


def read_sheets(pdf):
    """Each sheet's text, in the order that it's drawn. It reads only the PDFs that Chromium makes."""
    objects = dict(re.findall(r"(?ms)^(\d+) 0 obj\n(.*?)\nendobj$", pdf.decode("latin1")))

    def stream(owner, key):
        packed = objects[re.search(rf"/{key} (\d+)", owner)[1]].split("stream\n", 1)[1]
        return zlib.decompressobj().decompress(packed.encode("latin1")).decode("latin1")

    def letters(font):
        found = {}
        for line in stream(objects[font], "ToUnicode").split("endcodespacerange")[1].splitlines():
            if codes := re.findall(r"<(\w+)>", line):
                first, last = int(codes[0], 16), int(codes[-2], 16)
                text = bytes.fromhex(codes[-1]).decode("utf-16-be")
                for code in range(first, last + 1):
                    found[code] = text[:-1] + chr(ord(text[-1]) + code - first)
        return found

    sheets = []
    for page in (it for it in objects.values() if it.startswith("<</Type /Page\n")):
        fonts = {name: letters(font) for name, font in re.findall(r"/(F\d+) (\d+) 0 R", page)}
        text = ""
        for name, glyphs in re.findall(r"/(F\d+) [\d.]+ Tf|<(\w+)> Tj", stream(page, "Contents")):
            if name:
                font, text = fonts[name], text + " "
            else:
                text += "".join(font[int(code, 16)] for code in re.findall("....", glyphs))
        sheets.append(" ".join(text.split()))
    return sheets
