// Lays out an answer as whole lines that fit a terminal.
import unicode/wrapping

const width = 80
const label_width = 10

pub type Page { lines: List<Text> = [] }

pub fn Page.new() -> Page { Page {} }

pub fn Page.heading(edit self, title: Str) {
  @gap()
  @lines.push(title)
  @lines.push("-".repeat(title.size))
}

// Leaves one blank line, unless there's one already or the page is empty.
pub fn Page.gap(edit self) {
  if @lines.last() is some(line) and not line.is_empty() { @lines.push("") }
}

pub fn Page.paragraph(edit self, text: Str) { @lines.append(wrap(text, width)) }

// Writes the text in a column to the right of its label.
pub fn Page.entry(edit self, label: Str, text: Str, column: Size = label_width) {
  var margin = "{label} ".pad_end(column)
  for row in wrap(text, width - margin.size) {
    @lines.push("{margin}{row}")
    margin = " ".repeat(margin.size)
  }
}

// Adds a remark below an entry.
pub fn Page.remark(edit self, text: Str) { @entry("", text) }

pub fn Page.text(self) -> Text { @lines.map(line => "{line}\n").join("") }

// A tilde stands for a space at which a line mustn't break.
fn wrap(text: Str, columns: Int) -> List<Text> {
  wrapping.at_spaces(text, F64(columns), word => F64(word.size)).map(row => row.replace("~", " "))
}

// Joins words as in "A, B and C".
pub fn in_prose(items: [Text]) -> Text {
  last = items.last() else return ""
  if items.size == 1 { last } else { "{items[..items.size - 1].join(", ")} and {last}" }
}

expect in_prose(["A"]) == "A" and in_prose(["A", "B", "C"]) == "A, B and C"

test "a long entry hangs below its label" {
  var page = Page.new()
  page.heading("Title")
  page.entry("A1870.1", "word ".repeat(15))
  expect page.text() == "Title\n-----\nA1870.1   {"word ".repeat(13)}word\n          word\n"
}
