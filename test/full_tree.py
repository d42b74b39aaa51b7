#!/usr/bin/env python3
"""Gives the built server as many documents and links as it takes, moves them all, kills the server,
and checks what's on its disk against Python's own reading of the links."""
import http.client
import json
import os
import posixpath
import random
import re
import subprocess
import time
from urllib.parse import quote, unquote

DOCUMENTS, LINKS_EACH = 20_000, 25
LOGIN = {"name": "admin", "password": "a long password"}
LINK = re.compile(r"\]\(([^#)]*)")


class Server:
    def __init__(self):
        env = dict(os.environ, ADMIN_NAME=LOGIN["name"], ADMIN_PASSWORD=LOGIN["password"])
        self.process = subprocess.Popen(
            [os.environ["PROGRAM"]], env=env, stdout=subprocess.PIPE, stderr=open("log", "a"))
        self.token = None

    def __enter__(self):
        assert self.process.stdout.readline(), "the server didn't start"
        self.connection = http.client.HTTPConnection("127.0.0.1", int(os.environ["PORT"]))
        self.token = self.call("POST", "/login", LOGIN)["token"]
        return self

    def __exit__(self, *_):
        self.process.kill()
        self.process.wait()

    def call(self, method, path, body=None, status=200):
        headers = {"content-type": "application/json"}
        if self.token:
            headers["authorization"] = "Bearer " + self.token
        sent = None if body is None else json.dumps(body, ensure_ascii=False).encode()
        self.connection.request(method, path, sent, headers)
        response = self.connection.getresponse()
        reply = response.read()
        assert response.status == status, (method, path, response.status, reply[:300])
        return json.loads(reply) if reply else None

    def timed(self, method, path, body=None, status=200):
        start = time.monotonic()
        reply = self.call(method, path, body, status)
        print(f"{time.monotonic() - start:6.2f} s  {method} {path}", flush=True)
        return reply

    def upload(self, documents, batch):
        listed = [{"path": path, "text": text} for path, text in documents.items()]
        for at in range(0, len(listed), batch):
            self.call("POST", "/documents", {"documents": listed[at:at + batch]}, 201)

    def text(self, path):
        return self.call("GET", "/document?path=" + quote(path))["text"]

    def redirects(self):
        pairs, cursor = [], ""
        while cursor is not None:
            page = self.call("GET", "/redirects?limit=10000&from=" + cursor)
            pairs += [(each["from"], each["to"]) for each in page["redirects"]]
            cursor = page["next"]
            assert cursor is None or len(page["redirects"]) == 10_000
        return pairs


def make_documents(prose_bytes):
    rng = random.Random(1)
    paths = [f"area{i % 20}/topic{i % 400}/page {i}.md" for i in range(DOCUMENTS)]
    line = "Some *words*, [brackets] and `code` too.\n"
    documents = {}
    for path in paths:
        targets = [posixpath.relpath("/" + to, "/" + posixpath.dirname(path))
                   for to in rng.sample(paths, LINKS_EACH)]
        start = f"# {path}\n" + "".join(f"- [see]({quote(to)}#top)\n" for to in targets) + "\n"
        room = prose_bytes // DOCUMENTS - len(LINK.sub("](", start))
        documents[path] = start + line * (room // len(line))
    return documents


def targets_in(path, text):
    folder = posixpath.dirname(path)
    return [posixpath.normpath(posixpath.join(folder, unquote(to))) for to in LINK.findall(text)]


def reorganize(prose_bytes):
    documents = make_documents(prose_bytes)
    with Server() as server:
        server.upload(documents, batch=500)
        extra = {"documents": [{"path": "one more", "text": ""}]}
        assert server.call("POST", "/documents", extra, 409)["error"] == "tree_full"

        renames = [
            {"from": "area0/", "to": "area1/"},
            {"from": "area1/", "to": "area0/"},
            {"from": "area2/", "to": "Area2/"},
            {"from": "area{a:digits}/{topic}/page {n}.md", "to": "new/{a}/{topic:upper}/{#:3}.md",
             "count_per_folder": True},
        ]
        plan = server.timed("POST", "/plans", {"renames": renames}, 201)
        assert plan["status"] == "ready" and plan["matches"] == [1000, 1000, 1000, 17_000]
        address = "/plans/" + plan["id"]
        assert server.timed("GET", address) == plan
        tree = server.timed("GET", address + "/tree")["documents"]
        links = server.timed("GET", address + "/links")["documents"]
        assert sum(len(each["repairs"]) for each in links) == plan["links_to_repair"]
        moved = server.timed("POST", address + "/accept")["map"]
        assert moved == {each["was"]: each["path"] for each in tree}

    with Server() as server:
        listed = server.timed("GET", "/documents")["documents"]
        assert [each["path"] for each in listed] == [each["path"] for each in tree]
        for path, before in documents.items():
            after = server.text(moved[path])
            assert LINK.sub("](", after) == LINK.sub("](", before), path
            wanted = [moved[target] for target in targets_in(path, before)]
            assert targets_in(moved[path], after) == wanted, path


if __name__ == "__main__":
    reorganize(prose_bytes=32 << 20)  # slow/extremes.py tries the most that's allowed.
