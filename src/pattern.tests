fn renamed(path: Str, from: Str, to: Str) -> Text? {
  pattern = Pattern.parse(from)
  Template.parse(to, pattern).fill(try pattern.split(path), 7)
}

expect renamed("guides/a.b.txt", `guides/{name}.txt`, `{#:3}-{name}.md`) == "007-a.b.md"
expect renamed("1-get-set.md", `{n}-{title}.md`, `{title}/{n}-{#}`) == "get-set/1-7"
expect renamed("12ab", `{n:digits}a{rest}`, `{rest}{n}`) == "b12"
expect renamed("a/b/Été.md", `{folder:path}/{name}`, `{folder:upper}/{name:lower}`) == "A/B/été.md"
expect renamed("éa", `{first}{rest}`, `{rest}{first}`) == "aé"
expect renamed(`{a}.md`, `{{{name}}}.md`, `}}{name}{{`) == `}a{`

test "a pattern has to match the whole path, in its case" {
  expect renamed(
    "ab/c.md",
    each(`{name}.md`, `ab/c`, `AB/{name}`, `{n:digits}/c.md`, `ab/c{x}.md`),
    "x",
  ) is none
}

test "a mistake in either half is named" {
  expect renamed("", each(`{name`, `name}`), "") fails :stray_brace
  expect renamed("", each(`{}`, `{#}`, `{a b}`), "") fails :bad_name
  expect renamed("", `{a}{a}`, "") fails :repeated_name
  expect renamed("", `{a:word}`, "") fails :unknown_kind
  expect renamed("", `{a}`, `{b}`) fails :unknown_name
  expect renamed("", `{a}`, `{a:title}`) fails :unknown_casing
  expect renamed("", `{a}`, each(`{#:0}`, `{#:10}`, `{#:x}`)) fails :bad_width
}

test "many captures don't make a failed match slow" {
  from = List.filled_by(60, i => "\{c{i}}a").join("") + `/{end}`
  expect Pattern.parse(from).split("a".repeat(512)) is none
}

// Tries every way to divide the path, shortest first.
fn split_plainly(parts: [Part], path: Str) -> List<Text>? {
  first = parts.first() else return if path == "" { [] } else { none }
  for end in 1..=path.size {
    fits = match first {
      :literal(text) => path[..end] == text
      :capture(:name_part) => not path[..end].has('/')
      :capture(:digits) => path[..end].bytes.all(byte => byte.is_digit())
      :capture(:path) => true
    }

    if fits and split_plainly(parts[1..], path[end..]) is some(rest) {
      return ["{path[..end]}"] + rest
    }
  }

  none
}

// Returns every list of up to `size` of the choices.
fn sequences<T: Copy + Owned>(choices: [T], size: Int) -> List<List<T>> {
  if size == 0 { return [[]] }
  [[]] + sequences(choices, size - 1).flat_map(start => choices.map(last => start + [last]))
}

test "every small pattern matches as a plain search does" {
  choices: List<Part> = [
    :literal("1"),
    :literal("a/"),
    :capture(:name_part),
    :capture(:digits),
    :capture(:path),
  ]
  paths = sequences<Text>(["a", "1", "/"], 5).map(letters => letters.join(""))
  for parts in sequences(choices, 4) {
    pattern = Pattern { parts, names: Map() }
    for path in paths {
      expect pattern.split(path)?.map(part => "{part}") == split_plainly(parts, path)
    }
  }
}
