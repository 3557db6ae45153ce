"""Starts the built server for a script, and calls it as the first admin."""
import http.client
import json
import os
import subprocess
import time
from contextlib import contextmanager

TOKEN = "a token for these scripts alone"
ZONE = f"Etc/GMT{time.gmtime().tm_hour - 12:+d}"  # It's about noon there, so the day won't turn.
SETTINGS = {"ADMIN_TOKEN": TOKEN, "TIME_ZONE": ZONE, "SMTP": "log", "MAIL_FROM": "leaks@gas.example"}


class Server:
    """One copy of the server."""

    def __init__(self, port):
        self.port = port
        self.process = subprocess.Popen([os.environ["PROGRAM"]], env={**os.environ, **SETTINGS, "PORT": str(port)})

    def request(self, method, path, body, headers):
        """Returns the reply as soon as its headers have come, whatever its status."""
        connection = http.client.HTTPConnection("127.0.0.1", self.port, timeout=60)
        connection.request(method, path, body, {"connection": "close", **headers})
        return connection.getresponse()

    def send(self, method, path, body=None):
        text = None if body is None else json.dumps(body, separators=(",", ":"))
        return self.request(method, path, text, {"authorization": f"Bearer {TOKEN}", "content-type": "application/json"})

    def status(self, method, path):
        with self.send(method, path) as reply:
            return reply.status

    def text(self, method, path, body=None):
        with self.send(method, path, body) as reply:
            text = reply.read().decode()
        assert reply.status in (200, 201), (method, path, reply.status, text)
        return text

    def call(self, method, path, body=None):
        return json.loads(self.text(method, path, body))

    @contextmanager
    def streaming(self, path):
        """Reads the start of a page, lets the block run, and then reads the rest into what it yields."""
        with self.send("GET", path) as reply:
            assert reply.status == 200 and reply.headers["transfer-encoding"] == "chunked"
            page = bytearray(reply.read(1000))
            yield page
            page += reply.read()

    def wait_until_up(self):
        for _ in range(600):
            try:
                if self.status("GET", "/healthz") == 200:
                    return
            except OSError:
                pass
            time.sleep(0.1)
        raise SystemExit("the server didn't start")


@contextmanager
def serving(copies=1):
    """Yields a list of that many copies, which share the script's database."""
    servers = [Server(int(os.environ["PORT"]) + n) for n in range(copies)]
    try:
        for server in servers:
            server.wait_until_up()
        yield servers
    finally:
        for server in servers:
            server.process.terminate()
        for server in servers:
            server.process.wait()
