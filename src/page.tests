test "a paragraph wraps under its label" {
  var page = Page.new()
  page.paragraph("word ".repeat(12), "1. ")
  expect page.text == "1.{" word".repeat(11)}\n   word\n"
}

expect series(["1"], "or") == "1"
expect series(["1", "2", "3"], "and") == "1, 2 and 3"
