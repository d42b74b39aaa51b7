// The two halves of a rename. A pattern such as "guides/{name}.txt" captures parts of a path, and a
// template such as "manual/{#:2}-{name}.md" builds the new path from them and a counter.
import unicode

pub table Mistake | advice: Str {
  stray_brace     | "a brace isn't paired; write two for a brace that's part of a name"
  bad_name        | "a capture is named with letters, digits and underscores"
  repeated_name   | "two captures have the same name"
  unknown_name    | "`to` uses a name that `from` doesn't capture"
  unknown_kind    | "a capture's kind is digits or path"
  unknown_casing  | "a capture's case is lower or upper"
  bad_width       | "a counter's width is from 1 to 9"
  folder_and_file | "`from` and `to` both end in a slash to move a folder, or else neither does"
  leading_slash   | "`from` doesn't begin with a slash"
}

type Token = literal(Text) | field(name: Text, option: Text?)

const braces = ascii_set("\{}")

fn tokens(written: Str) -> List<Token> {
  var found = List<Token>(), rest = written
  while rest != "" {
    size = rest.bytes.find_in(braces) else rest.size
    if size > 0 {
      found.push(:literal(rest[..size]))
      rest = rest[size..]
    } else if rest.starts_with(`{{`) or rest.starts_with(`}}`) {
      found.push(:literal(rest[..1]))
      rest = rest[2..]
    } else {
      (inside, after) = (rest.strip_prefix(`{`) else fail Mistake.stray_brace).cut('}')
      (name, option) = inside.cut(':')
      found.push(:field(name, option))
      rest = after else fail Mistake.stray_brace
    }
  }

  found
}

// What a capture may hold. It's never empty.
type Kind = name_part | digits | path

table Kind.allows(self, byte: u8) -> Bool {
  :name_part | '/'       => false
  :name_part | _         => true
  :digits    | '0'..='9' => true
  :digits    | _         => false
  :path      | _         => true
}

type Part = literal(Text) | capture(Kind)

// `names` has the position in `parts` of each capture.
pub type Pattern { parts: List<Part>, names: Map<Text, Size> }

const name_bytes = ascii_set_where(c => c is 'a'..='z' | 'A'..='Z' | '0'..='9' | '_')

pub fn Pattern.parse(written: Str) -> Pattern {
  var parts = List<Part>(), names = Map<Text, Size>()
  for token in tokens(written) {
    match token {
      :literal(text) => parts.push(:literal(text))
      :field(name, option) => {
        if name == "" or name.bytes.skip(0, name_bytes) < name.size { fail Mistake.bad_name }
        if names.has(name) { fail Mistake.repeated_name }
        names[name] = parts.size
        parts.push(:capture(match option {
          none => :name_part
          some("digits") => :digits
          some("path") => :path
          some(_) => fail Mistake.unknown_kind
        }))
      }
    }
  }

  Pattern { parts, names }
}

pub spec fn Pattern.matches(self, path: Str) -> Bool { @split(path) is not none }

// A quick test, which rules out most paths.
pub fn Pattern.may_match_start_of(self, path: Str) -> Bool {
  @parts.first() is not some(:literal(prefix)) or path.starts_with(prefix)
}

// Returns the text of each part, if the whole path matches. Earlier captures take as little as they
// can. A part never tries the same end twice, since what follows has already failed from there, so
// this takes at most one step for each part and byte.
pub fn Pattern.split(self, path: Str) -> List<Str>? {
  claim if result is not none { @may_match_start_of(path) }

  if not @may_match_start_of(path) { return none }
  if @parts.last() is some(:literal(suffix)) and not path.ends_with(suffix) { return none }
  if not @has_literals_in(path) { return none }

  // Part i runs from bounds[i] to bounds[i + 1].
  var bounds = List.filled(@parts.size + 1, 0), at = 0
  while at < @parts.size or bounds[at] < path.size {
    if at < @parts.size and @parts[at].next_end(path, bounds[at], bounds[at + 1]) is some(end) {
      at += 1
      bounds[at] = end
    } else {
      if at == 0 { return none }
      at -= 1
    }
  }

  List.filled_by(@parts.size, i => path[bounds[i]..bounds[i + 1]])
}

// This is much quicker than trying the captures, and rules out most of the paths that are left.
fn Pattern.has_literals_in(self, path: Str) -> Bool {
  var rest = path.bytes
  for part in @parts {
    if part is :literal(text) { rest = rest.cut_bytes(text).1 else return false }
  }

  true
}

// Returns the first place after `last_tried` where the part can end.
fn Part.next_end(self, path: Str, start: Int, last_tried: Int) -> Int? {
  match self {
    :literal(text) => {
      end = start + text.size
      if end > last_tried and path.bytes[start..].starts_with(text) { end } else { none }
    }
    :capture(kind) => {
      var end = max(start, last_tried) + 1
      if not kind.allows(try path.get(end - 1)) { return none }
      while not path.is_boundary(end) { end += 1 }
      end
    }
  }
}

type Casing = kept | lower | upper
type Width = Int where 1 <= it <= 9
type Piece = literal(Text) | captured(part: Size, casing: Casing) | counter(Width)

pub type Template { pieces: List<Piece> }

pub fn Template.parse(written: Str, pattern: Pattern) -> Template {
  pieces = tokens(written).map<Piece>(token => match token {
    :literal(text) => :literal(text)
    :field("#", width) => :counter(parse_width(width else "1") else fail Mistake.bad_width)
    :field(name, option) => {
      part = pattern.names.get(name) else fail Mistake.unknown_name
      :captured(part, match option {
        none => :kept
        some("lower") => :lower
        some("upper") => :upper
        some(_) => fail Mistake.unknown_casing
      })
    }
  })

  Template { pieces }
}

fn parse_width(written: Str) -> Width? { Width.of(try written.to_int()) }

// `parts` are from the pattern that the template was parsed with.
pub fn Template.fill(self, parts: [Str], count: Int) -> Text {
  var path = ""
  for piece in @pieces {
    match piece {
      :literal(text) => path.add(text)
      :captured(part, :kept) => path.add(parts[part])
      :captured(part, :lower) => path.add(unicode.lower(parts[part]))
      :captured(part, :upper) => path.add(unicode.upper(parts[part]))
      :counter(width) => path.add(count.zero_pad(width))
    }
  }

  path
}
