#!/usr/bin/env python3
"""Reorganizes a site again and again through the built server. Python's own HTML parser, URL rules
and Unicode tables judge each result, so they share no slip with the server or its models."""
import random
import unicodedata
from html import escape
from html.parser import HTMLParser
from urllib.parse import quote, unquote, urljoin, urlsplit

from support.server import Server

FOLDERS = ["a", "A", "straße", "STRASSE", "\u00e9 (1)", "e\u0301 (1)", "x&y#?", "ΟΔΟΣ", "οδος", "c:"]
FILES = ["index.html", "Index.html", "page.html", "100%41.htm", "it's \"<b>\".html", "日本.xhtml"]
TOP = "/above" * 9 + "/"  # The tree is deep inside its site, so that a link can climb out of it.


class Page(HTMLParser):
    """`links` has the page's addresses, `base` says which is its base, and `rest` has all else."""

    def __init__(self, text):
        super().__init__()
        self.links, self.rest, self.base = [], [], None
        self.feed(text)
        self.close()

    def handle_starttag(self, tag, attributes):
        for name, value in attributes:
            if name in ("href", "src"):
                if tag == "base" and self.base is None:
                    self.base = len(self.links)
                self.links.append(value)
                value = urlsplit(value)[3:]  # the query and the fragment
            self.rest.append((tag, name, value))

    def handle_data(self, data):
        self.rest.append(data)

    handle_comment = handle_endtag = handle_data

    def url(self, path, number, address):
        """Where the address would lead if it were that link of this page, at this path."""
        url = "http://site" + TOP + quote(path)
        if self.base not in (None, number):
            url = follow(url, self.links[self.base])
        return urlsplit(follow(url, address))


def follow(url, address):
    return urljoin(url, TOP + address[1:] if address.startswith("/") else address)


def named(url):
    return url.netloc, unquote(url.path).rstrip("/")


def reached(url, paths):
    place = unquote(url.path)
    choices = [place, place.rstrip("/") + "/index.html"] if url.netloc == "site" else []
    return next((path for choice in choices for path in paths if TOP + path == choice), None)


def collide(paths):
    spellings = {}
    for number, path in enumerate(paths):
        names = path.split("/")
        for depth in range(1, len(names) + 1):
            place = "/".join(names[:depth])
            key = unicodedata.normalize("NFD", unicodedata.normalize("NFD", place).casefold())
            owner = number if depth == len(names) else "a folder"
            if spellings.setdefault(key, (place, owner)) != (place, owner):
                return True
    return False


def any_path(rng):
    return "/".join(rng.choices(FOLDERS, k=rng.randrange(3)) + [rng.choice(FILES)])


def write_page(rng, path, paths):
    text = f"<title>{escape(path)}</title><!-- <a href='index.html'> --><p>[x](index.html)\r\n"
    for target in paths + [any_path(rng) for _ in range(5)]:
        folder = target.rpartition("/")[0]
        place = quote(rng.choice([target, target, folder, folder and folder + "/"]), safe="/&'()")
        start = rng.choice(["/", "./" + "../" * path.count("/"), "./", "https://elsewhere/"])
        address = escape(start + place + rng.choice(["", "#top", "?a=1&b=2#c"]))
        forms = ['<a href="{}">x</a>', "<IMG\nSRC='{}' alt=page.html>", '<base href="{}">']
        text += rng.choices(forms, weights=[10, 10, 1])[0].format(address)
    return text


def expect_links_kept(before, after, moved):
    for path, text in before.items():
        old, new = Page(text), Page(after[moved[path]])
        assert new.rest == old.rest, path
        for number, (was, now) in enumerate(zip(old.links, new.links, strict=True)):
            led, leads = old.url(path, number, was), new.url(moved[path], number, now)
            target = reached(led, before)
            if target is None:
                assert named(leads) == named(led), (path, was, now)
                if named(new.url(moved[path], number, was)) == named(led):
                    assert now == was, (path, was, now)
            else:
                assert reached(leads, after) == moved[target], (path, was, now)


def read_all(server):
    listed = server.call("GET", "/documents")["documents"]
    return {each["path"]: server.text(each["path"]) for each in listed}


def main():
    rng = random.Random(1)
    paths = []
    while len(paths) < 16:
        path = any_path(rng)
        if not collide(paths + [path]):
            paths.append(path)
    site = {path: write_page(rng, path, paths) for path in paths}

    outcomes = {"ready": 0, "blocked": 0}
    with Server() as server:
        server.upload(site, batch=len(site))
        for _ in range(300):
            leaving = rng.sample(list(site), rng.randint(1, 3))
            asked = {path: rng.choice([any_path(rng), rng.choice(leaving)]) for path in leaving}
            moved = {path: asked.get(path, path) for path in site}
            renames = [{"from": path, "to": to} for path, to in asked.items()]
            plan = server.call("POST", "/plans", {"renames": renames}, 201)
            assert plan["status"] == ("blocked" if collide(moved.values()) else "ready"), asked
            outcomes[plan["status"]] += 1

            if plan["status"] == "blocked":
                server.call("POST", f"/plans/{plan['id']}/accept", status=409)
                server.call("DELETE", f"/plans/{plan['id']}", status=204)
                assert read_all(server) == site
            else:
                answer = server.call("POST", f"/plans/{plan['id']}/accept")
                assert answer["map"] == {path: to for path, to in asked.items() if path != to}
                before, site = site, read_all(server)
                assert set(site) == set(moved.values())
                expect_links_kept(before, site, moved)

    assert min(outcomes.values()) >= 50, outcomes


if __name__ == "__main__":
    main()
