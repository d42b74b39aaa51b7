test "a path names something inside the tree" {
  expect DocPath.of(each("a.md", "guides/set up.md", "...", ".github/é#?%.md")) is not none
}

test "a path that's empty, leaves the tree or has two spellings is refused" {
  expect DocPath.of(each("", "/a", "a/", "a//b", "./a", "../a", "a/..", "a\\b", "a\nb")) is none
}

test "a path has at most 512 bytes and 32 levels" {
  expect is_valid("a".repeat(512)) and not is_valid("a".repeat(513))
  expect is_valid("a/".repeat(31) + "a") and not is_valid("a/".repeat(32) + "a")
}

expect clash("a/b.md", "a/b.md") == :same_path
expect clash("a/b", "a/b/c.md") == :file_and_folder
expect clash("a/b.md", "a/c.md") is none
expect clash("x/a.md", "y/A.md") is none
expect clash("résumé.md", "resume.md") is none

test "names that differ only in case clash, in any script and at any level" {
  (a, b) = each(
    ("a.md", "A.MD"),
    ("Docs/a.md", "docs/b.md"),
    ("x/Docs", "x/docs/b.md"),
    ("ΟΔΟΣ", "οδος"),
    ("Straße", "STRASSE"),
    ("\u{e9}", "E\u{301}"),
  )

  expect clash(a, b) == :letter_case and clash(b, a) == :letter_case
}

// The planner and the store's rule share `case_key`, so this judges it by Unicode's other tables.
test "every character has the key of its other cases, and keeps it inside a path" {
  set_time_limit(120s)
  for code in 0..0x2_0000 {  // No character after these has a case.
    name = "{Char.of(u32(code)) else continue}"
    key = case_key(name)
    expect case_key(unicode.lower(name)) == key and case_key(unicode.nfd(name)) == key

    // Only Turkish has I as the capital of the dotless ı, and Unicode's folding keeps them apart.
    expect (case_key(unicode.upper(name)) == key) == (name != "ı")
    expect case_key("É/{name}/{name}") == "e\u{301}/{key}/{key}" and key.has('/') == (name == "/")
  }
}

test "reading order has no ties, and keeps each folder's documents together" {
  names: List<Text> = ["1", "01", "2", "10", "a", "a1", "a01", "a.md", "a-", "B", "é"]
  paths = names.flat_map(folder => ["{folder}"] + names.map(name => "{folder}/{name}"))
  sorted = paths.sorted_by(path => reading_order(path))
  expect sorted == paths.reversed().sorted_by(path => reading_order(path))
  expect sorted.chunks_by(path => "{path.cut('/').0}").size == names.size
}
