#!/usr/bin/env python3
"""Moves a full tree ten times, reads all of its redirects, and undoes the last plan."""
from support.large_trees import DOCUMENTS
from support.server import Server

names = [f"{n}.md" for n in range(DOCUMENTS)]


def redirects_into(last):
    folders = [number for number in range(11) if number != last]
    return sorted((f"v{number}/{name}", f"v{last}/{name}") for number in folders for name in names)


with Server() as server:
    server.upload({"v0/" + name: "" for name in names}, batch=4000)
    for number in range(10):
        renames = [{"from": f"v{number}/", "to": f"v{number + 1}/"}]
        plan = server.call("POST", "/plans", {"renames": renames}, 201)
        server.timed("POST", f"/plans/{plan['id']}/accept")

    assert server.redirects() == redirects_into(10)
    assert len(server.timed("GET", "/redirects")["redirects"]) == 1000
    assert server.timed("GET", "/document?path=v0/7.md", status=404)["to"] == "v10/7.md"

    undo = server.timed("POST", f"/plans/{plan['id']}/undo", status=201)
    assert len(undo["moves"]) == DOCUMENTS
    server.timed("POST", f"/plans/{undo['id']}/accept")

with Server() as server:
    listed = server.call("GET", "/documents")["documents"]
    assert [each["path"] for each in listed] == sorted("v9/" + name for name in names)
    assert server.redirects() == redirects_into(9)
