#!/usr/bin/env python3
"""Starts the built server on the journal of the last release that had no redirects. That release
stored a.md, and renamed it to b.md and then to c.md."""
import os
import zipfile

from full_tree import Server

os.umask(0o077)
with zipfile.ZipFile(os.path.join(os.path.dirname(__file__), "data", "before_redirects.zip")) as saved:
    saved.extractall("data")

with Server() as server:
    assert server.redirects() == [("a.md", "c.md"), ("b.md", "c.md")]
    second, first = server.call("GET", "/plans")["plans"]
    for plan in [second, first]:
        undo = server.call("POST", f"/plans/{plan['id']}/undo", status=201)
        server.call("POST", f"/plans/{undo['id']}/accept")
    assert server.redirects() == [("b.md", "a.md"), ("c.md", "a.md")]

with Server() as server:
    assert server.text("a.md") == "A"
    assert server.redirects() == [("b.md", "a.md"), ("c.md", "a.md")]
