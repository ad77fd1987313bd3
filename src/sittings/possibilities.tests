// Decreeing a possibility by its name.
import ./sitting { Sitting, three_versions }

test "a possibility that's decreed happens, and is a decree like any other" {
  var sitting = Sitting.new(8)
  elected = "By decree: Digory Polglase is elected mayor as a reformer."
  expect sitting.says("whatif 1968 Digory")
    .starts_with("A1968?73 Digory Polglase is elected mayor as a reformer. [14%]")
  report = sitting.says("decree A1968?73")
  expect report.starts_with(sitting.says("compare A B"))
  expect report.contains("B1968.1 {elected} [B only] Nothing differs until that moment in 1968.")
  expect report.contains("Of the 156 people who are in both, 2 lived differently.")
  expect report.ends_with("You are reading version B.")
  expect sitting.says("why B1968.1")
    == "A and B differ here because you said so. B1968.1 {elected} [B only]"
  expect sitting.says("person Matthew Polglase")
    .contains("In B: Came in 1961; a farmer; mayor in 1964; voted out in 1968;")
  expect sitting.says("versions").ends_with("* B From A, at B1968.1. {elected}")
  expect sitting.answer("whatif 1968 mayor").trim().lines() == [
    "B1968?71  Lucia Bruno is elected mayor as a reformer. [under 1%]",
    "B1968?72  Zora Maric is elected mayor as a reformer. [under 1%]",
    "For the first of those, type: decree B1968?71",
  ]
}

test "a fire can be started, decreed away, and started again" {
  var sitting = Sitting.new(8)
  fire = "Fire breaks out in a boarding house and sweeps through the town."
  buckets = "A fire in a boarding house is put out with buckets."
  expect sitting.says("decree 1969?6").contains(
    "Why B ends without the firehouse -------------------------------- B1969.1 By decree: {fire} [B only] | So in 1969,"
  )
  expect sitting.says("decree B1969.1").contains("You could decree instead: 1 {buckets} For the")
  expect sitting.says("whatif 1969 fire takes")
    == "B has no such possibility then. The nearest is in 1938."
  _ = sitting.answer("decree B1969.1 1")
  expect sitting.says("read 1969")
    .starts_with("C1969.1 By decree: {buckets} C1969.2 Juana Pacheco dies")
  expect sitting.says("whatif 1969 sweeps")
    == "C1969?6 {fire} [4%] For the first of those, type: decree C1969?6"
  expect sitting.says("decree c1969?6").contains("D1969.1 By decree: {fire}")
  expect sitting.says("compare B D").contains("They are the same in every event.")
}

test "a decreed possibility is kept by an earlier branch, and lapses while it's impossible" {
  var sitting = Sitting.new(8)
  elected = "Digory Polglase is elected mayor as a reformer."
  _ = sitting.answer("decree A1968?73")
  expect sitting.says("decree B1966?12").contains(
    "A decree for 1968 lapses in C: \"{elected}\" C1966.1 Digory Polglase was dead in C, but was living in town in B."
  )
  expect sitting.says("whatif 1968 Digory")
    == "C has no such possibility then. The nearest is in 1965."
  _ = sitting.answer("switch A")
  expect sitting.says("whatif 1968 break off").starts_with("A1968?113 ")
  expect sitting.says("differences 1968") == "B1968.1 By decree: {elected} [B only]"
  _ = sitting.answer("decree C1966.1 1")
  expect sitting.says("read 1968").starts_with("D1968.1 By decree: {elected}")
}

test "an event's other outcome is the same decree by either name" {
  var by_name = Sitting.new(8), by_number = Sitting.new(8)
  expect by_name.says("whatif 1968 Vukovich Polglase").starts_with(
    "A1968?113 Zora Vukovich and Matthew Polglase break off their courtship. [12%] For"
  )
  expect by_name.answer("decree A1968?113") == by_number.answer("decree A1968.1 1")
  _ = by_name.answer("decree A1968.1 1")
  expect by_name.says("compare B C").contains("They are the same in every event.")
}

test "a possibility that can't be decreed starts no version" {
  var sitting = Sitting.new(8)
  for line in [
    "decree A1922?192",
    "decree A1922?0",
    "why A1870?1",
    "decree A1922?192 1",
    "decree 1922?99999999999999999999",
  ] {
    expect sitting.says(line) == "A has no such possibility."
  }

  for line in ["decree A1922?79 1", "why 1922?79", "why a1922?079 A", "why A1922?79 Q"] {
    expect sitting.says(line) == "That didn't happen in A. To make it happen, type: decree A1922?79"
  }

  expect sitting.says("decree Q1922?1") == "There's no such version. Type versions to see them."
  expect sitting.says("decree A1850?1") == "The chronicle's years run from 1870 to 1969."
  expect sitting.says("decree A1922?79 now") == "Write it as: decree EVENT [N]"
  expect sitting.says("versions") == "* A The century as luck had it."
}

test "a question mark alone doesn't make a name" {
  var sitting = three_versions()
  for word in ["school?", "1922?", "A1922?x", "?79"] {
    expect sitting.says("why {word}") == "No difference between A and C mentions that."
    expect sitting.says("decree {word}") == "Name an event as the chronicle does, as in A1884.3."
  }
}
