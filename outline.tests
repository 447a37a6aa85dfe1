fn example() -> Outline {
  paths: List<Text> = ["*.*.size", "*.db.size", "test.web.size", "test[].size"]
  Outline.new(each(paths.reversed(), paths).map(text => path.parse(text)))
}

test "where some path has a *, a pattern keeps just the names that others have" {
  (place, pattern) = each(
    ("test.web.size", "test.web.size"),
    ("test.db.size", "test.db.size"),
    ("live.web.size", "*.*.size"),
    ("live.db.other", "*.db.other"),
    ("test[3].size", "test[].size"),
  )

  expect path.format(example().pattern(path.parse(place))) == pattern
}

test "a * is written out for each name and for the rest, but not for a list's items" {
  patterns = example().written_out(path.parse("*.*.size")).map(pattern => path.format(pattern))
  expect patterns.sorted()
    == ["*.*.size", "*.db.size", "test.*.size", "test.db.size", "test.web.size"]
}

test "a path without * is its own only pattern" {
  target = path.parse(each("test.web.size", "test[].size"))
  expect example().written_out(target) == [target]
}
