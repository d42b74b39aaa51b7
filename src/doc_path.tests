test "a path names something inside the tree" {
  expect DocPath.of(each("a.md", "guides/set up.md", "...", ".github/é#?%.md")) is not none
}

test "a path that's empty, leaves the tree or has two spellings is refused" {
  expect DocPath.of(each("", "/a", "a/", "a//b", "./a", "../a", "a/..", "a\\b", "a\nb")) is none
}

test "a path has at most 512 bytes and 32 levels" {
  expect is_valid("a".repeat(512)) and not is_valid("a".repeat(513))
  expect is_valid("a/".repeat(31) + "a") and not is_valid("a/".repeat(32) + "a")
}
