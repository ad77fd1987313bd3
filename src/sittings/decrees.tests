// Listing an event's other outcomes, and decreeing one.
import ./sitting { Sitting }

test "a decree starts a new version, and the old one reads as it did" {
  var sitting = Sitting.new(8)
  original = sitting.answer("read all")
  expect sitting.says("decree 1878.1 1").contains("You are reading version B.")
  expect sitting.says("read 1878").starts_with("B1878.1 By decree: The mine fails.")
  expect sitting.answer("read all") != original
  expect sitting.says("switch a") == "You are reading version A."
  expect sitting.answer("read all") == original
}

test "any version can be branched, whichever is being read" {
  var sitting = Sitting.new(8)
  _ = sitting.answer("decree A1878.1 1")
  _ = sitting.answer("decree A1870.1 1")
  _ = sitting.answer("decree B1870.2 1")
  listed = sitting.says("versions")
  expect listed.starts_with(
    "A The century as luck had it. B From A, at B1878.1. By decree: The mine"
  )
  expect listed.contains("C From A, at C1870.1.") and listed.contains("* D From B, at D1870.2.")
  expect sitting.says("read 1878").contains("By decree: The mine fails.")
}

test "what a decree prevented is listed, and can be decreed back" {
  var sitting = Sitting.new(8)
  original = sitting.says("find meets")
  _ = sitting.answer("decree 1870.1 1")
  expect sitting.says("decree B1870.1")
    .contains("never comes to the town. You could decree instead: 1")
  _ = sitting.answer("decree B1870.1 1")
  expect sitting.says("find meets").replace("C1", "A1") == original
}

test "an event that could have gone no other way offers no outcome" {
  var sitting = Sitting.new(8)
  expect sitting.says("decree A1878.5")
    == "A1878.5 Josephine Quinn buries her husband, John Rodda. As things stood, nothing else could have happened. Change an earlier event."
}

test "a decree that can't be made starts no version" {
  var sitting = Sitting.new(8)
  for number in ["0", "4", "9223372036854775807"] {
    expect sitting.says("decree 1878.1 {number}")
      == "There's no such outcome. To list them, type: decree A1878.1"
  }

  expect sitting.says("decree 1878.1 fail") == "Write it as: decree EVENT [N]"
  expect sitting.says("decree 1878") == "Name an event as the chronicle does, as in A1884.3."
  expect sitting.says("decree 1878.0 1") == "The chronicle of A has no such event in 1878."
  expect sitting.says("decree B1878.1 1") == "There's no such version. Type versions to see them."
  expect sitting.says("versions") == "* A The century as luck had it."
}
