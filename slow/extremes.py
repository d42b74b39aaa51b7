#!/usr/bin/env python3
"""Sends the built server the costliest input that each limit allows. It takes a few minutes. Run it
in an empty folder, with the program's path in PROGRAM and a free port in PORT."""
import os
import sys
import time

sys.path.insert(0, os.path.join(os.path.dirname(os.path.abspath(__file__)), "..", "test"))
from support.large_trees import DOCUMENTS, leave_and_undo, reorganize
from support.server import Server

MIB = 1 << 20


def most_text():
    reorganize(prose_bytes=256 * MIB)


def hostile_markup():
    pieces = ["[", "![", "[](", "[](<", "[a](b '", "[a](b (", "[a][", "]", "<!--", "<a ", "<a b='",
              "<a b=c ", "<x:", "&", "\\", "> ", "- ", "- \n", "\n", "|", "a\n|-|\n", "[a]: b 'c\n",
              "[^", "[a]", "<div>\n\n", "<script>", "<![CDATA[>", "<p><!--\n\n", "<p><script>\n\n",
              "<p><![CDATA[\n\n", "> <p a\n", "<p a='\n\n", "<p markdown>", "<p markdown>\n",
              "<p markdown>!!! a</p>", "<p markdown>a<!--", "<p markdown>a<b c='</p>", "a\n: ",
              "$", "$a ", "$$a\n\n", "$<code>", "$<!--", "{", "{}", "{/*", "{'", "{`", '"<a b={"\n',
              "<a b={", '<a b="`" {/*`', "import /*\n\n", "export {\n\n", "- `\n", "<a b:href=c>",
              "<?xml-stylesheet a='>' "]
    texts = [("[d]: e\n\nx " + piece * MIB)[:MIB] for piece in pieces]
    texts += [(piece * MIB)[:MIB] for piece in pieces]
    texts.append("".join("`" * n + " " for n in range(1, 1400)))
    texts.append("- " * (MIB // 4) + "a" + "\n" * (MIB // 4))
    texts.append("[d]: e\n\n" + "[" * (MIB // 3) + "]" * (MIB // 3))
    texts.append("[](" + "&a" * (MIB // 3) + ")")
    texts.append("<a " + " ".join(f"a{n}" for n in range(140_000)) + ">")
    texts.append("<img srcset='" + "a," * (MIB // 3) + "'>")
    texts += ["<img srcset='" + piece * (MIB // 3) + "'>" for piece in ["{", "<?", "&#"]]
    texts.append("<img " + "srcset=//{ " * (MIB // 12) + ">")
    for start in ["<a href={", "<a srcset={", "<a srcset='#' b={"]:
        texts.append(start * (MIB // 20) + "}>" * (MIB // 20))
    for ending in ["md", "mdx", "html"]:
        os.environ["DATA"] = "hostile_" + ending  # Together they'd be more than a tree holds.
        with Server() as server:
            for number, text in enumerate(texts):
                document = {"path": f"{number}.{ending}", "text": text}
                server.timed("POST", "/documents", {"documents": [document]}, 201)
                assert server.text(document["path"]) == text


def densest_uploads():
    with Server() as server:
        dense = [{"path": f"{n}", "text": "[](0)" * 20_000} for n in range(80)]
        assert server.timed("POST", "/documents", {"documents": dense}, 409)["error"] == "tree_full"
        server.timed("POST", "/documents", {"documents": dense[:25]}, 201)
        plan = server.timed("POST", "/plans", {"renames": [{"from": "0", "to": "x" * 45}]}, 201)
        server.timed("GET", f"/plans/{plan['id']}/links")
        assert server.timed("POST", f"/plans/{plan['id']}/accept")["map"] == {"0": "x" * 45}


def most_uploaded_at_once():
    folder = ("é" * 5 + "/") * 31
    with Server() as server:
        documents = [{"path": f"{folder}{'é' * 20}{n}", "text": ""} for n in range(DOCUMENTS)]
        server.timed("POST", "/documents", {"documents": documents}, 201)


def longest_paths():
    # Only the folder's case changes, so every document needs a temporary name.
    folder = ("é" * 7 + "/") * 31
    name = lambda n: f"{'é' * 21}{n:05}"
    with Server() as server:
        documents = {folder + name(n): f"[]({name(0)})" * 25 for n in range(DOCUMENTS)}
        server.upload(documents, batch=4000)
        renames = [{"from": f"{{a:path}}/{{b:path}}x{n}{{c}}/", "to": "x/"} for n in range(3)]
        renames += [{"from": f"{folder}x{n}", "to": "x"} for n in range(996)]
        renames.append({"from": "{top}/{rest:path}é{n:digits}", "to": "{top:upper}/{rest}è{n}"})
        plan = server.timed("POST", "/plans", {"renames": renames}, 201)
        assert len(plan["swaps"]) == DOCUMENTS and plan["links_to_repair"] == 25 * DOCUMENTS
        for view in ["", "/tree", "/links"]:
            server.timed("GET", f"/plans/{plan['id']}{view}")
        assert len(server.timed("POST", f"/plans/{plan['id']}/accept")["map"]) == DOCUMENTS
        assert len(server.timed("GET", "/documents")["documents"]) == DOCUMENTS
        assert len(server.redirects()) == DOCUMENTS

        undo = server.timed("POST", f"/plans/{plan['id']}/undo", status=201)
        assert len(undo["swaps"]) == DOCUMENTS and undo["links_to_repair"] == 25 * DOCUMENTS
        assert server.timed("GET", f"/plans/{undo['id']}") == undo
        server.timed("POST", f"/plans/{undo['id']}/accept")
        server.timed("GET", "/plans")
        assert {to for _, to in server.redirects()} == set(documents)


def carry_out(server, renames, links_to_repair):
    plan = server.timed("POST", "/plans", {"renames": renames}, 201)
    assert plan["links_to_repair"] == links_to_repair
    server.timed("GET", f"/plans/{plan['id']}/links")
    server.timed("POST", f"/plans/{plan['id']}/accept")


def most_pictures():
    folder = ("é" * 7 + "/") * 30
    with Server() as server:
        text = f"![]({'é' * 21}.png)" * 25
        server.upload({f"{folder}{n}.md": text for n in range(DOCUMENTS)}, batch=4000)
        renames = [{"from": folder + "{name}", "to": folder + "x/{name}"}]
        carry_out(server, renames, links_to_repair=25 * DOCUMENTS)


def longest_pages():
    # Each ! takes three bytes in a page's link, so the tree ends close to its limits on links too.
    old, new = ("é" * 7 + "/") * 31, ("!" * 15 + "/") * 30
    text = f"[](/{'p' * 14}.png)" * 49
    documents = {f"{old}{'é' * 12}{n:05}.md": text for n in range(DOCUMENTS // 2)}
    leave_and_undo(documents, old, new)


def most_blocked_pages():
    # One document keeps the folder's old case, so every move collides, and none gets a page.
    folder = ("é" * 7 + "/") * 31
    with Server() as server:
        paths = [f"{folder}{n}.md" for n in range(DOCUMENTS - 1)] + [folder + "stays"]
        server.upload(dict.fromkeys(paths, ""), batch=4000)
        renames = [{"from": "{top}/{rest:path}.md", "to": "{top:upper}/{rest}.md"}]
        plan = server.timed("POST", "/plans", {"renames": renames, "leave_pages": True}, 201)
        assert len(plan["conflicts"]) == DOCUMENTS - 1
        assert len(server.timed("GET", f"/plans/{plan['id']}/tree")["documents"]) == DOCUMENTS


def most_mdx():
    block = "<Note a={f[0](x)} b='c'>\n    Some $E[X](t)$, {props.words} and `code`.\n</Note>\n"
    text = block * 24 + "\n![p](p.png)\n\n" + block.replace("[X]", "") * 140
    with Server() as server:
        server.upload({f"g/{n}.mdx": text for n in range(DOCUMENTS)}, batch=500)
        carry_out(server, [{"from": "g/", "to": "h/"}], links_to_repair=DOCUMENTS)
        assert server.text("h/0.mdx") == text.replace("p.png", "../g/p.png")


def longest_bases():
    with Server() as server:
        for number, base in enumerate(["a/" * 400_000, "a" * 800_000 + "/"] * 12):
            server.upload({f"{number}.html": f"<base href={base}>" + "<a href=x>" * 19_999}, batch=1)
        server.timed("GET", "/document/links?path=0.html")
        carry_out(server, [{"from": "{name}", "to": "x/{name}"}], links_to_repair=24)


def most_renames():
    def seconds_to_stage(pattern):
        to = "new/" if pattern.endswith("/") else "new"
        renames = [{"from": pattern.replace("~", f"old{n}"), "to": to} for n in range(1000)]
        start = time.monotonic()
        server.timed("POST", "/plans", {"renames": renames}, 201)
        return time.monotonic() - start

    with Server() as server:
        paths = [f"docs/product{n % 20}/section{n % 400}/some-title-{n}.md" for n in range(DOCUMENTS)]
        server.upload(dict.fromkeys(paths, ""), batch=4000)
        plain = seconds_to_stage("~/{name}")

        # A word that no path has rules a rename out quickly, wherever in the pattern it is.
        starts = ["docs/{a}/", "{a:path}/", "{a:path}/{b}-"]
        ends = [".md", "/{c}", "-{c}-{d}.md", "-{c}/"]
        times = {start + "~" + end: seconds_to_stage(start + "~" + end)
                 for start in starts for end in ends}
        assert max(times.values()) < 20 * plain, times


for case in [hostile_markup, densest_uploads, most_uploaded_at_once, most_renames, longest_paths,
             most_pictures, longest_pages, most_blocked_pages, most_mdx, longest_bases, most_text]:
    if len(sys.argv) == 1 or case.__name__ in sys.argv:
        print(case.__name__)
        os.environ["DATA"] = case.__name__
        case()
