#!/usr/bin/env python3
"""Has one plan fill the built server's tree with pages, kills the server, and undoes the plan."""
from full_tree import DOCUMENTS, Server, targets_in


def leave_and_undo(documents, old_folder, new_folder):
    asked = {"renames": [{"from": old_folder, "to": new_folder}], "leave_pages": True}
    with Server() as server:
        server.upload({**documents, "extra": ""}, batch=2000)
        plan = server.timed("POST", "/plans", asked, 201)
        assert [each["reason"] for each in plan["conflicts"]] == ["too_large"]
        version = server.call("GET", "/document?path=extra")["version"]
        server.call("DELETE", "/document?path=extra&version=" + version, status=204)

        address = "/plans/" + plan["id"]
        assert server.timed("GET", address)["new_pages"] == list(documents)
        assert len(server.timed("GET", address + "/tree")["documents"]) == DOCUMENTS
        server.timed("GET", address + "/links")
        moved = server.timed("POST", address + "/accept")["map"]

    with Server() as server:
        for path in documents:
            assert targets_in(path, server.text(path)) == [moved[path]], path
        undo = server.timed("POST", address + "/undo", status=201)
        assert undo["removed_pages"] == list(documents)
        for view in ["", "/tree", "/links"]:
            server.timed("GET", f"/plans/{undo['id']}{view}")
        server.timed("POST", f"/plans/{undo['id']}/accept")
        listed = server.call("GET", "/documents")["documents"]
        assert {each["path"] for each in listed} == set(documents)


if __name__ == "__main__":
    leave_and_undo({f"old/{n}.md": "[](0.md)" for n in range(DOCUMENTS // 2)}, "old/", "new docs/")
