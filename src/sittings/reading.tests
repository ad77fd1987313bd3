// Reading one version, by `read` and `find`, and what a reader is told on the way.
import ./sitting { Sitting }

test "the opening offers to make the mine fail" (seed: u64) {
  expect Sitting.new(seed).opening().contains("  1  The mine fails.")
}

test "the outline leaves out everyday events, which their years have" {
  var sitting = Sitting.new(8)
  outline = sitting.says("read")
  expect outline.contains("marries") and not outline.contains("is born")
  expect sitting.opening().contains(sitting.answer("read"))
  expect sitting.says("read all").contains("is born")
  expect sitting.says("read 1870").count("comes from") == 16
  expect sitting.says("READ 1870-1871") == "{sitting.says("read 1870")} {sitting.says("read 1871")}"
}

test "a branch's outline has its own events and head counts" {
  var sitting = Sitting.new(8)
  _ = sitting.answer("decree A1878.1 1")
  outline = sitting.says("read")
  expect outline.contains("B1877.4 Josephine Quinn marries John Rodda. B1878.1 By decree: The mine")
  expect outline.contains("Perran Tregear. The 1880s, with 30 people in the chronicle")
}

test "find looks for all of its words, in any case" {
  var sitting = Sitting.new(8)
  expect sitting.answer("find MINE fails").starts_with("A1941.")
  expect sitting.says("find dragons") == "The chronicle of A records nothing of that."
}

test "children stay with a father who stays" {
  var sitting = Sitting.new(1)
  told = sitting.says("read 1906")
  expect told.contains("A1906.2 Petar Juric will not leave with Tereza Vidmar")
  expect not told.contains("is taken away")
}

test "the mother has first claim on her children, though she left years before their father" {
  var sitting = Sitting.new(1)
  expect sitting.says("find Tereza Vidmar")
    .contains("A1906.1 Tereza Vidmar leaves for San Francisco.")
  expect sitting.says("read 1909").contains(
    "A1909.3 Petar Juric leaves town with Mara Vidmar. A1909.4 Jelena Juric is taken away by her mother, Tereza Vidmar. A1909.5 Milka Juric is taken away by her mother, Tereza Vidmar."
  )
  expect sitting.says("decree A1909.4")
    .contains("instead: 1 Jelena Juric is taken away by her father, Petar Juric.")
}

test "a line that makes no sense gets advice" {
  var sitting = Sitting.new(8)
  expect sitting.answer("  ") == ""
  expect sitting.says("dance") == "That isn't a command. Type help to see them."
  expect sitting.says("find") == "Write it as: find WORDS"
  expect sitting.says("read 1900-1890") == "Put the earlier year first, as in 1880-1890."
  for years in ["1869", "1970", "1900-", "soon", "99999999999999999999999"] {
    expect sitting.says("read {years}") == "The chronicle's years run from 1870 to 1969."
  }
}

test "help lists whatif after decree" {
  var sitting = Sitting.new(8)
  expect sitting.says("help").contains(
    "with the Nth whatif [YEARS] [WORDS] what could have happened and didn't, and its chance compare"
  )
}
