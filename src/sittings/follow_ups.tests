// Which two versions a question is about, once there has been a report.
import ./sitting { Sitting, citations_in, three_versions }

// This is A1876.4, and what `three_versions` decrees in its place in B.
const josephine_meets_john = "Josephine Quinn meets John Rodda sheltering from a hailstorm."
const josephine_misses_john = "Josephine Quinn and John Rodda miss each other by a minute."

test "there's nothing to follow up until there's a second version" {
  var sitting = Sitting.new(8)
  for line in ["differences", "differences 1884", "why John Rodda", "compare"] {
    expect sitting.says(line) == "There's only one version so far. Decree something first."
  }
}

test "why finds a difference by the words for what a decree prevented" {
  var sitting = Sitting.new(8)
  _ = sitting.answer("decree A1876.4 1")
  expect sitting.says("why miss each other")
    == "A and B differ here because you said so. A1876.4 {josephine_meets_john} B1876.4 By decree: {josephine_misses_john}"
}

test "a report on two versions can be followed up while reading a third" {
  var sitting = Sitting.new(8)
  _ = sitting.answer("decree A1878.1 1")
  _ = sitting.answer("decree A1941.1 2")
  _ = sitting.answer("compare A B")
  expect sitting.answer("differences 1884").trim().lines() == [
    "B1884.1   John Rodda is elected mayor as a reformer. [B only]",
    "B1884.2   Ilmari Maki takes up a farm in the valley. [B only]",
    "B1884.3   Joel Rodda is born to Josephine Quinn and John Rodda. [B only]",
    "A1884.1   Niilo Maki is born to Jelena Matich and Ilmari Maki. [A only]",
  ]
  told = sitting.says("why John Rodda mayor")
  expect told.starts_with("A and B differ here because of a decree, 3 steps back.")
  expect told.starts_with(sitting.says("why B1884.1"))
}

test "following up a report leaves the reader in the same version" {
  var sitting = three_versions()
  _ = sitting.answer("compare A B")
  expect citations_in(sitting.answer("differences"))
    == ["A1876.4", "B1876.4", "A1877.4", "B1877.4", "A1878.5", "B1878.5"]
  expect sitting.says("versions").contains("* C From A")
}

test "a decree's report can be followed up after a switch" {
  var sitting = three_versions()
  _ = sitting.answer("switch B")
  expect sitting.says("differences 1876-1878") == "A and C agree on all of that."
  expect sitting.says("why Rodda") == "No difference between A and C mentions that."
  expect citations_in(sitting.answer("differences 1968")) == ["A1968.1", "C1968.1"]
}

test "a follow-up keeps the report's order, and a refused comparison doesn't count" {
  var sitting = three_versions()
  _ = sitting.answer("switch A")
  _ = sitting.answer("compare C B")
  expect sitting.says("compare B B") == "It takes two different versions to compare."
  expect sitting.says("compare A Q") == "There's no such version. Type versions to see them."
  expect sitting.says("differences 1876")
    == "C1876.4 {josephine_meets_john} B1876.4 By decree: {josephine_misses_john}"
}

test "why EVENT and a bare compare go by the version being read, and only compare is followed up" {
  var sitting = three_versions()
  _ = sitting.answer("compare A B")
  expect sitting.says("why 1968.1").starts_with("A and C differ here because you said so.")
  expect sitting.says("differences 1876")
    == "A1876.4 {josephine_meets_john} B1876.4 By decree: {josephine_misses_john}"
  expect sitting.says("compare").starts_with("The historian compares C with A")
  expect sitting.says("differences 1876") == "A and C agree on all of that."
}

test "why sets an event against the last comparison, or else against its version's parent" {
  var sitting = Sitting.new(8)
  _ = sitting.answer("decree A1878.1 1")
  _ = sitting.answer("decree B1870.1 1")
  expect sitting.says("why B1878.1").contains("the same way in B and C")
  expect sitting.says("why A1878.1").starts_with("A and C differ")
  expect sitting.says("why B1878.1 A").starts_with("A and B differ")
  _ = sitting.answer("decree A1870.2 1")
  expect sitting.says("why B1878.1").starts_with("A and B differ")
}

test "whatif is about the version being read, and changes nothing" {
  var sitting = three_versions()
  _ = sitting.answer("compare A B")
  expect sitting.says("whatif 1968 marries").starts_with("C1968?")
  expect sitting.says("differences 1876")
    == "A1876.4 {josephine_meets_john} B1876.4 By decree: {josephine_misses_john}"
  expect sitting.says("versions").contains("* C From A")
}
