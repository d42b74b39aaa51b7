// A model of a small site, written from README.md and NOTES.md. It reads only paths and texts, and
// calls none of the code that finds, follows or repairs links.

// There are so few places that index pages often come and go, and names often collide.
pub table Folder | spelling: Str {
  top            | ""
  a              | "a/"
  inner          | "a/b/"
  capital        | "A/"
  odd            | "é: (#?%41&amp;'\">)/"
}

pub table File | spelling: Str {
  index        | "index.md"
  readme       | "README.md"
  index_page   | "index.html"
  page         | "page.HTM"
  small_readme | "readme.md"
  like_folder  | "b"
  short        | "b.md"
  two_endings  | "b.html.md"
}

pub data Place { folder: Folder, file: File }

pub fn Place.path(self) -> Text { "{@folder.spelling}{@file.spelling}" }

pub fn Place.is_page(self) -> Bool { @file is :index_page | :page }

const other_names: List<Text> = ["", "b/", "page", "index.md/", "index", "README.html", "b.html"]

// Returns an address for every file and folder that there could be, so most of them are broken.
// `turn` chooses how each is spelled.
pub fn addresses_from(place: Place, turn: Int) -> List<Text> {
  var addresses: List<Text> = [".", "./", "..", "../", "/", "gone", "%ff", "../../../index.md"]
  addresses.extend(["../../a/b/", "/../a", "../caf%E9/x.png", "@site/x", "$x", "../@x", "a/%7Ex"])
  for folder in Folder.all {
    if folder != :top {
      addresses.push(spell(place.folder, folder.spelling.trim_suffix("/"), turn))
    }

    for name in File.all.map(file => "{file.spelling}") + other_names {
      addresses.push(spell(place.folder, "{folder.spelling}{name}", turn + addresses.size))
    }
  }

  addresses
}

fn spell(from: Folder, path: Str, turn: Int) -> Text {
  to_top = "../".repeat(from.spelling.count("/"))
  shortest = if path.strip_prefix(from.spelling) is some(rest) { "{rest}" } else { to_top + path }
  address = match turn % 5 {
    0 => "/{path}"
    1 => "./{shortest}"
    2 => "x/../{to_top}{path}"
    3 => to_top + path
    else => shortest
  }

  if address == "" {
    "."
  } else {
    address.split('/').map(name => name.percent_encode()).join("/")
  }
}

// Returns the path that the address names, with a slash after each name. It begins with a ../ for
// each level above the top of the tree. Bytes that aren't text are left encoded.
pub fn named(from: Str, address: Str) -> Text {
  var folder = if address.starts_with("/") { "" } else { above(from) }
  for name in address.split('/') {
    if name == ".." and folder != "" and not folder.ends_with("../") {
      folder = above(folder.trim_suffix("/"))
    } else if name != "." and name != "" {
      folder.add("{name.percent_decode() else name.upper_ascii()}/")
    }
  }

  folder
}

// Whether an address that reaches no document is to be left as it's written, wherever its page
// goes.
pub fn is_left(from: Place, address: Str) -> Bool {
  from.file is :like_folder or address.starts_with("/") or may_be_placeholder(address)
}

pub fn may_be_placeholder(address: Str) -> Bool { address[0] is '@' | '$' | '~' }

pub fn has_last_name(address: Str) -> Bool {
  (address.cut_last('/').1 else address) is not "" | "." | ".."
}

// Returns the path that a browser takes a page to have, if this is its base.
pub fn seeming_path(path: Str, base: Str) -> Text {
  place = named(path, base)
  if has_last_name(base) { place.trim_suffix("/") } else { place }
}

// Returns the position in `paths` of the document that the address reaches.
pub fn reached(from: Str, address: Str, paths: [Text]) -> Size? {
  folder = named(from, address)
  names_file = has_last_name(address)
  if names_file and paths.find(folder.trim_suffix("/")) is some(at) { return at }
  index = paths.find("{folder}index.md")
    else paths.find("{folder}README.md")
    else paths.find("{folder}index.html")

  if index is not none or not names_file { return index }
  served_as(folder, ".html/", paths) else served_as(folder, "/", paths)
}

// Returns the document that has this name once its .md is replaced by `ending`.
fn served_as(name: Str, ending: Str, paths: [Text]) -> Size? {
  paths.find_where(path => path.strip_suffix(".md") is some(stem) and "{stem}{ending}" == name)
}

fn above(path: Str) -> Text {
  if path.cut_last('/') is (folder, some(_)) { "{folder}/" } else { "" }
}

// The ~ stands for the address.
const page_forms: List<Text> = [
  `<a href="~#top">x</a>`,
  `<IMG alt=">" SRC='~?a&amp;b'>`,
  "\t\t<a\r\nhref=~ class=x>`",
  `<img srcset="//host/a 1x, ~ 2x">`,
  `<video poster=" ~ "></video>`,
  `<svg><title/></svg><meta http-equiv="refresh" content="0; url='~'">`,
]

const markdown_forms: List<Text> = [
  "[x](~ 'title')",
  "> - ![é](<~#top>)\r",
  "[label]: ~?query",
  `<div><a href="~">x</a></div>`,
  "| a |\n|-|\n| [x](~) |",
]

// Each of these would be a link in the other kind of document.
const page_decoys = `[x](index.md) <!-- <a href=b> --><script>"<a href='/'>"</script>`
const markdown_decoys = "`<a href=index.md>`\n\n    <a href=/>"

// A document's text, with a ~ for each of its addresses. The one at `base` is the page's base.
pub fn blank_text(place: Place, number: Int, count: Int, base: Int?) -> Text {
  var text = "Document {number}\n\n{if place.is_page() { page_decoys } else { markdown_decoys }}"
  forms = if place.is_page() { page_forms } else { markdown_forms }
  for i in 0..count {
    form: Str = if i == base { `<base href="~">` } else { forms[(number + i) % forms.size] }
    text.add("\n\n{form}\n\nbetween")
  }

  text
}

pub fn filled_in(blank: Str, addresses: [Text]) -> Text {
  var text = ""
  for i, piece in blank.split('~').list() {
    if i > 0 { text.add(addresses[i - 1]) }
    text.add(piece)
  }

  text
}

// Returns the addresses in a text, if all the rest of it is just as in `blank`.
pub fn addresses_in(text: Str, blank: Str) -> List<Text> {
  pieces = blank.split('~').list()
  var rest = text.strip_prefix(pieces[0]) else panic("the text has changed")
  var addresses = List<Text>()
  for piece in pieces[1..] {
    (address, after) = rest.cut_text(piece)
    addresses.push(address)
    rest = after else panic("the text has changed")
  }

  expect rest == ""
  addresses
}
