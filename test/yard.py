"""What the scripts in this folder share: starting the built server, calling it, and reaching its database."""
import contextlib
import decimal
import http.client
import json
import os
import subprocess
import time

TOKEN = "the owner's token for scripts"
PSQL = ["psql", os.environ["DATABASE_URL"], "-qAt", "-v", "ON_ERROR_STOP=1"]


class Client:
    def __init__(self, port, token=TOKEN):
        self.port, self.token = port, token

    def call(self, method, path, body=None):
        """Returns the status and the reply, whose numbers are exact."""
        headers = {"authorization": f"Bearer {self.token}", "content-type": "application/json"}
        with contextlib.closing(http.client.HTTPConnection("127.0.0.1", self.port, timeout=60)) as link:
            link.request(method, path, None if body is None else json.dumps(body), headers)
            reply = link.getresponse()
            return reply.status, json.loads(reply.read() or "null", parse_float=decimal.Decimal)

    def must(self, method, path, body=None):
        status, reply = self.call(method, path, body)
        assert status in (200, 201), (method, path, status, reply)
        return reply

    def add(self, path, **fields):
        return self.must("POST", path, fields)["id"]

    def timed(self, method, path, body=None, status=None):
        """Prints how long the request took. It has to get `status`, or else 201 if it has a body and 200 if not."""
        start = time.monotonic()
        got, reply = self.call(method, path, body)
        print(f"{method} {path}: {time.monotonic() - start:.2f} s", flush=True)
        assert got == (status or (200 if body is None else 201)), (method, path, got, reply)
        return reply


def psql(statements):
    """Runs them on the server's database, and returns what they print."""
    return subprocess.run(PSQL, input=statements, text=True, check=True, stdout=subprocess.PIPE).stdout


@contextlib.contextmanager
def server(port_offset=0):
    port = int(os.environ["PORT"]) + port_offset
    settings = {**os.environ, "PORT": str(port), "ADMIN_TOKEN": TOKEN}
    process = subprocess.Popen([os.environ["PROGRAM"]], env=settings)
    try:
        client = Client(port)
        for _ in range(600):
            assert process.poll() is None, "the server stopped"
            with contextlib.suppress(OSError):
                if client.call("GET", "/grades")[0] == 200:
                    break
            time.sleep(0.1)
        yield client
    finally:
        process.terminate()
        process.wait()
