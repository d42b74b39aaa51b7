"""Runs the built server for as long as a `with` block lasts, and then kills it."""
import http.client
import json
import os
import subprocess
import time
from urllib.parse import quote

LOGIN = {"name": "admin", "password": "a long password"}


class Server:
    def __init__(self):
        env = dict(os.environ, ADMIN_NAME=LOGIN["name"], ADMIN_PASSWORD=LOGIN["password"])
        self.process = subprocess.Popen(
            [os.environ["PROGRAM"]], env=env, stdout=subprocess.PIPE, stderr=open("log", "a"))
        self.token = None

    def __enter__(self):
        assert self.process.stdout.readline(), "the server didn't start"
        self.connection = http.client.HTTPConnection("127.0.0.1", int(os.environ["PORT"]))
        self.token = self.call("POST", "/login", LOGIN)["token"]
        return self

    def __exit__(self, *_):
        self.process.kill()
        self.process.wait()

    def call(self, method, path, body=None, status=200):
        headers = {"content-type": "application/json"}
        if self.token:
            headers["authorization"] = "Bearer " + self.token
        sent = None if body is None else json.dumps(body, ensure_ascii=False).encode()
        self.connection.request(method, path, sent, headers)
        response = self.connection.getresponse()
        reply = response.read()
        assert response.status == status, (method, path, response.status, reply[:300])
        return json.loads(reply) if reply else None

    def timed(self, method, path, body=None, status=200):
        start = time.monotonic()
        reply = self.call(method, path, body, status)
        print(f"{time.monotonic() - start:6.2f} s  {method} {path}", flush=True)
        return reply

    def upload(self, documents, batch):
        listed = [{"path": path, "text": text} for path, text in documents.items()]
        for at in range(0, len(listed), batch):
            self.call("POST", "/documents", {"documents": listed[at:at + batch]}, 201)

    def text(self, path):
        return self.call("GET", "/document?path=" + quote(path))["text"]

    def redirects(self):
        pairs, cursor = [], ""
        while cursor is not None:
            page = self.call("GET", "/redirects?limit=10000&from=" + cursor)
            pairs += [(each["from"], each["to"]) for each in page["redirects"]]
            cursor = page["next"]
            assert cursor is None or len(page["redirects"]) == 10_000
        return pairs
