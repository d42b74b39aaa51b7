#!/usr/bin/env python3
"""Starts the built server on journals that older releases really saved."""
import os
import zipfile

from support.server import Server


def use_data(name):
    with zipfile.ZipFile(os.path.join(os.path.dirname(__file__), "data", name + ".zip")) as saved:
        saved.extractall(name)
    os.environ["DATA"] = name


os.umask(0o077)

# The last release that had no redirects stored a.md, and renamed it to b.md and then to c.md.
use_data("before_redirects")
with Server() as server:
    assert server.redirects() == [("a.md", "c.md"), ("b.md", "c.md")]
    second, first = server.call("GET", "/plans")["plans"]
    for plan in [second, first]:
        undo = server.call("POST", f"/plans/{plan['id']}/undo", status=201)
        server.call("POST", f"/plans/{undo['id']}/accept")
    assert server.redirects() == [("b.md", "a.md"), ("c.md", "a.md")]

with Server() as server:
    assert server.text("a.md") == "A"
    assert server.redirects() == [("b.md", "a.md"), ("c.md", "a.md")]

# The last release that knew no formulas misread each of these. A ~ was icons.svg, and a ^ was s.css.
MISREAD = {
    "a.svg": '<?xml-stylesheet href="^"?><svg xmlns:ns1="http://www.w3.org/1999/xlink">'
             '<use ns1:href="~#x" v-bind:href="icons.svg"/></svg>',
    "h/b.mdx": "<Note>\n{f[0](s)} [s](../^)\n</Note>",
    "h/c.html": '<img srcset="{{ f(a, b) }} 2x"><meta http-equiv=refresh content="0; url=&#39;../^&#39;">',
}

use_data("before_formulas")
with Server() as server:
    for old, new in [("icons.svg", "art/icons.svg"), ("s.css", "css/s.css"), ("g/", "h/")]:
        plan = server.call("POST", "/plans", {"renames": [{"from": old, "to": new}]}, 201)
        server.call("POST", f"/plans/{plan['id']}/accept")
    assert server.text("h/a.qmd") == "$$L[f](s)$$ ![p](../g/p.png)"
    for path, text in MISREAD.items():
        assert server.text(path) == text.replace("~", "art/icons.svg").replace("^", "css/s.css"), path
