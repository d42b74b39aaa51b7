test "a brace is closed by its match, and not by one in a string or a comment" {
  script = each(
    `{}`,
    "\{ \{a: \{}}\n\n}",
    `{'}' + "\"}" + '{'}`,
    "\{css`}\n`}",
    "\{/* } */ a // }\n}",
    `{<p>Don't go to https://a/*.js</p>}`,
    "\{<p>a '90s\nhit</p>}",
  )

  var braces = Braces()
  expect braces.end(script + " isn't */ }", 0) == script.size
}

test "a brace that's never closed doesn't keep later ones from being matched" {
  var braces = Braces()
  expect [0, 2, 5, 7].map(start => braces.end(`{ {} { {}`, start)) == [none, 4, none, 9]
}

test "an import or an export ends at a blank line outside its braces" {
  module = each("import a from '\{'\nb\n", "export f(\{\n\n})\nb\r\n", "export \{\n", "export `\n")
  var braces = Braces()
  expect module_end("{module} \n`a", 0, edit braces) == module.size
}
