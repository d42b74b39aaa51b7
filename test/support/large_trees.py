"""Checks on a full tree, which test/ runs on everyday documents and slow/ on the costliest."""
import posixpath
import random
import re
from urllib.parse import quote, unquote

from support.server import Server

DOCUMENTS, LINKS_EACH = 20_000, 25
LINK = re.compile(r"\]\(([^#)]*)")


def make_documents(prose_bytes):
    rng = random.Random(1)
    paths = [f"area{i % 20}/topic{i % 400}/page {i}.md" for i in range(DOCUMENTS)]
    line = "Some *words*, [brackets] and `code` too.\n"
    documents = {}
    for path in paths:
        targets = [posixpath.relpath("/" + to, "/" + posixpath.dirname(path))
                   for to in rng.sample(paths, LINKS_EACH)]
        start = f"# {path}\n" + "".join(f"- [see]({quote(to)}#top)\n" for to in targets) + "\n"
        room = prose_bytes // DOCUMENTS - len(LINK.sub("](", start))
        documents[path] = start + line * (room // len(line))
    return documents


def targets_in(path, text):
    folder = posixpath.dirname(path)
    return [posixpath.normpath(posixpath.join(folder, unquote(to))) for to in LINK.findall(text)]


def reorganize(prose_bytes):
    """Fills the tree with documents and links, moves them all, kills the server, and checks what's on
    its disk against Python's own reading of the links."""
    documents = make_documents(prose_bytes)
    with Server() as server:
        server.upload(documents, batch=500)
        extra = {"documents": [{"path": "one more", "text": ""}]}
        assert server.call("POST", "/documents", extra, 409)["error"] == "tree_full"

        renames = [
            {"from": "area0/", "to": "area1/"},
            {"from": "area1/", "to": "area0/"},
            {"from": "area2/", "to": "Area2/"},
            {"from": "area{a:digits}/{topic}/page {n}.md", "to": "new/{a}/{topic:upper}/{#:3}.md",
             "count_per_folder": True},
        ]
        plan = server.timed("POST", "/plans", {"renames": renames}, 201)
        assert plan["status"] == "ready" and plan["matches"] == [1000, 1000, 1000, 17_000]
        address = "/plans/" + plan["id"]
        assert server.timed("GET", address) == plan
        tree = server.timed("GET", address + "/tree")["documents"]
        links = server.timed("GET", address + "/links")["documents"]
        assert sum(len(each["repairs"]) for each in links) == plan["links_to_repair"]
        moved = server.timed("POST", address + "/accept")["map"]
        assert moved == {each["was"]: each["path"] for each in tree}

    with Server() as server:
        listed = server.timed("GET", "/documents")["documents"]
        assert [each["path"] for each in listed] == [each["path"] for each in tree]
        for path, before in documents.items():
            after = server.text(moved[path])
            assert LINK.sub("](", after) == LINK.sub("](", before), path
            wanted = [moved[target] for target in targets_in(path, before)]
            assert targets_in(moved[path], after) == wanted, path


def leave_and_undo(documents, old_folder, new_folder):
    """Has one plan fill the tree with pages, kills the server, and undoes the plan."""
    asked = {"renames": [{"from": old_folder, "to": new_folder}], "leave_pages": True}
    with Server() as server:
        server.upload({**documents, "extra": ""}, batch=2000)
        plan = server.timed("POST", "/plans", asked, 201)
        assert [each["reason"] for each in plan["conflicts"]] == ["too_large"]
        version = server.call("GET", "/document?path=extra")["version"]
        server.call("DELETE", "/document?path=extra&version=" + version, status=204)

        address = "/plans/" + plan["id"]
        assert server.timed("GET", address)["new_pages"] == list(documents)
        assert len(server.timed("GET", address + "/tree")["documents"]) == DOCUMENTS
        server.timed("GET", address + "/links")
        moved = server.timed("POST", address + "/accept")["map"]

    with Server() as server:
        for path in documents:
            assert targets_in(path, server.text(path)) == [moved[path]], path
        undo = server.timed("POST", address + "/undo", status=201)
        assert undo["removed_pages"] == list(documents)
        for view in ["", "/tree", "/links"]:
            server.timed("GET", f"/plans/{undo['id']}{view}")
        server.timed("POST", f"/plans/{undo['id']}/accept")
        listed = server.call("GET", "/documents")["documents"]
        assert {each["path"] for each in listed} == set(documents)
