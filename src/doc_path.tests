test "a path names something inside the tree" {
  expect DocPath.of(each("a.md", "guides/set up.md", "...", ".github/é#?%.md")) is not none
}

test "a path that's empty, leaves the tree or has two spellings is refused" {
  expect DocPath.of(each("", "/a", "a/", "a//b", "./a", "../a", "a/..", "a\\b", "a\nb")) is none
}

test "a path has at most 512 bytes and 32 levels" {
  expect is_valid("a".repeat(512)) and not is_valid("a".repeat(513))
  expect is_valid("a/".repeat(31) + "a") and not is_valid("a/".repeat(32) + "a")
}

expect clash("a/b.md", "a/b.md") == :same_path
expect clash("a/b", "a/b/c.md") == :file_and_folder
expect clash("a/b.md", "a/c.md") is none
expect clash("x/a.md", "y/A.md") is none
expect clash("résumé.md", "resume.md") is none

test "names that differ only in case clash, in any script and at any level" {
  (a, b) = each(
    ("a.md", "A.MD"),
    ("Docs/a.md", "docs/b.md"),
    ("x/Docs", "x/docs/b.md"),
    ("ΟΔΟΣ", "οδος"),
    ("Straße", "STRASSE"),
    ("\u{e9}", "E\u{301}"),
  )

  expect clash(a, b) == :letter_case and clash(b, a) == :letter_case
}
