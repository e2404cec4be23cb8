"""What the scripts in this folder share: starting the built server, and calling it."""
import contextlib
import decimal
import http.client
import json
import os
import subprocess
import time

TOKEN = "the owner's token for scripts"


class Client:
    def __init__(self, port, token=TOKEN):
        self.port, self.token = port, token

    def call(self, method, path, body=None):
        """Returns the status and the reply, whose numbers are exact."""
        headers = {"authorization": f"Bearer {self.token}", "content-type": "application/json"}
        with contextlib.closing(http.client.HTTPConnection("127.0.0.1", self.port, timeout=60)) as link:
            link.request(method, path, None if body is None else json.dumps(body), headers)
            reply = link.getresponse()
            return reply.status, json.loads(reply.read() or "null", parse_float=decimal.Decimal)

    def must(self, method, path, body=None):
        status, reply = self.call(method, path, body)
        assert status in (200, 201), (method, path, status, reply)
        return reply

    def add(self, path, **fields):
        return self.must("POST", path, fields)["id"]


@contextlib.contextmanager
def server(port_offset=0):
    port = int(os.environ["PORT"]) + port_offset
    settings = {**os.environ, "PORT": str(port), "ADMIN_TOKEN": TOKEN}
    process = subprocess.Popen([os.environ["PROGRAM"]], env=settings)
    try:
        client = Client(port)
        for _ in range(600):
            assert process.poll() is None, "the server stopped"
            with contextlib.suppress(OSError):
                if client.call("GET", "/grades")[0] == 200:
                    break
            time.sleep(0.1)
        yield client
    finally:
        process.terminate()
        process.wait()
