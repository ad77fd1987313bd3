fn Session.says(edit self, line: Str) -> Text { @answer(line).words().list().join(" ") }

test "the outline leaves out everyday events, which their years have" {
  var session = Session.new(8)
  outline = session.says("read")
  expect outline.contains("marries") and not outline.contains("is born")
  expect session.opening().contains(session.answer("read"))
  expect session.says("read all").contains("is born")
  expect session.says("read 1870").count("comes from") == 16
  expect session.says("READ 1870-1871") == "{session.says("read 1870")} {session.says("read 1871")}"
}

test "find looks for all of its words, in any case" {
  var session = Session.new(8)
  expect session.answer("find MINE fails").starts_with("A1941.")
  expect session.says("find dragons") == "The chronicle of A records nothing of that."
}

test "a line that makes no sense gets advice" {
  var session = Session.new(8)
  expect session.answer("  ") == ""
  expect session.says("dance") == "That isn't a command. Type help to see them."
  expect session.says("find") == "Write it as: find WORDS"
  expect session.says("read 1900-1890") == "Put the earlier year first, as in 1880-1890."
  for years in ["1869", "1970", "1900-", "soon", "99999999999999999999999"] {
    expect session.says("read {years}") == "The chronicle's years run from 1870 to 1969."
  }
}
