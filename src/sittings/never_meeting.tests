// The decree that two people never meet, as each command shows it.
import ./sitting { Sitting, citations_in }

// This is A1952.4 with seed 8, and its two other outcomes.
const slava_meets_heikki = "Slava Juric meets Heikki Kangas in a quarrel about a fence."
const slava_misses_heikki = "Slava Juric and Heikki Kangas miss each other by a minute."
const slava_never_meets_heikki = "Slava Juric and Heikki Kangas never meet."

test "never meeting is offered last, for a meeting or a miss, and can be replaced by either" {
  var sitting = Sitting.new(8)
  expect sitting.says("decree A1952.4")
    .contains("instead: 1 {slava_misses_heikki} 2 {slava_never_meets_heikki} For the first")
  expect sitting.says("decree A1952.4 3").starts_with("There's no such outcome.")
  expect not sitting.says("decree A1953.4").contains("never")
  _ = sitting.answer("decree A1952.4 2")
  expect sitting.says("decree B1952.4").starts_with(
    "B1952.4 By decree: {slava_never_meets_heikki} You could decree instead: 1 {slava_meets_heikki} 2 {slava_misses_heikki} For"
  )
  expect sitting.says("decree B1952.4 1").contains("agree on 40 events and differ on 3.")
  expect sitting.says("decree C1952.4")
    .contains("instead: 1 {slava_misses_heikki} 2 {slava_never_meets_heikki} For the first")
  expect sitting.says("compare A C").contains("They are the same in every event.")
  _ = sitting.answer("decree B1952.4 2")
  expect sitting.says("decree D1952.4")
    .contains("instead: 1 {slava_meets_heikki} 2 {slava_never_meets_heikki} For the first")
  expect sitting.says("read 1953").contains("D1953.4 Slava Juric meets Heikki Kangas at a dance.")
}

test "two who never meet have one entry for it, and the usual report" {
  var sitting = Sitting.new(8)
  parting = "A1952.4 {slava_meets_heikki} B1952.4 By decree: {slava_never_meets_heikki}"
  report = sitting.says("decree A1952.4 2")
  expect report.contains(
    "{parting} Nothing differs until that moment in 1952. From there on, the two agree on 40 events and differ on 3."
  )
  expect report.contains("Of the 156 people who are in both, 2 lived differently.")
  expect sitting.answer("find Slava Juric").trim().lines() == [
    "B1946.8   Slava Juric comes from Croatia, aged 29.",
    "B1949.6   Slava Juric sets up as a dressmaker.",
    "B1952.4   By decree: {slava_never_meets_heikki}",
    "B1958.1   Slava Juric leaves for the Klondike.",
  ]
  expect sitting.says("why A1953.4")
    == "A and B differ here because of a decree, 1 step back. {parting} | So in 1953, Slava Juric was unattached in B, but was courting Heikki Kangas in A. A1953.4 Slava Juric marries Heikki Kangas. [A only]"
  expect sitting.says("versions")
    .ends_with("* B From A, at B1952.4. By decree: {slava_never_meets_heikki}")
}

test "a couple who missed each other can be kept from their second chance" {
  var sitting = Sitting.new(8)
  _ = sitting.answer("decree A1952.4 1")
  expect sitting.says("decree B1953.4 2").contains("agree on 37 events and differ on 3.")
  expect sitting.says("find Slava Juric Heikki")
    == "C1952.4 By decree: {slava_misses_heikki} C1953.4 By decree: {slava_never_meets_heikki}"
}

test "two who never meet have no children, and each is free to meet someone else" {
  var sitting = Sitting.new(8)
  report = sitting.says("decree A1944.10 2")
  expect report.contains("agree on 106 events and differ on 11.")
  expect report.contains("B1946.6 Agnes Harrington meets Felipe Pacheco over a runaway mule.")
  expect sitting.says("person Alicia Pacheco").contains(
    "In B: Never born: Lucia Bruno and Felipe Pacheco never meet. This parts from A in 1950:"
  )
  expect sitting.says("find Lucia Bruno")
    .ends_with("B1944.10 By decree: Lucia Bruno and Felipe Pacheco never meet.")

  var other = Sitting.new(2)
  expect other.says("decree A1966.3 2").contains("agree on 12 events and differ on 3.")
  expect other.says("find Tekla Niemi").ends_with(
    "B1966.3 By decree: Tekla Niemi and Michael Mulcahy never meet. B1967.6 Tekla Niemi meets Pietro Bianchi in a quarrel about a fence."
  )
}

test "never meeting is kept by an earlier branch, and isn't an event that the two agree on" {
  var sitting = Sitting.new(8)
  _ = sitting.answer("decree A1952.4 2")
  report = sitting.says("decree B1951.4 1")
  expect report.contains("agree on 47 events and differ on 2.")
  expect report.contains("had changed: 47 events, including")
  expect sitting.says("find Slava Juric Heikki") == "C1952.5 By decree: {slava_never_meets_heikki}"
}

test "never meeting lapses if the two couldn't have met in its year" {
  var sitting = Sitting.new(8)
  _ = sitting.answer("decree A1967.2 2")
  expect sitting.says("decree B1966?35").contains(
    "agree on 5 events and differ on 4. A decree for 1967 lapses in C: \"Zora Vukovich and Matthew Polglase never meet.\" C1966.1 Zora Vukovich had left town in C, but was living in town in B."
  )
  expect sitting.says("find Zora Vukovich")
    .ends_with("C1966.1 By decree: Zora Vukovich leaves for Butte.")
  expect sitting.says("why B1967.2")
    .contains("The occasion never came in C: Zora Vukovich had left town in C, but")
}

test "two who have met in the other version aren't said to never meet there too" {
  var sitting = Sitting.new(8)
  _ = sitting.answer("decree A1952.4 1")
  _ = sitting.answer("decree B1953.4 2")
  expect sitting.says("why C1953.4 A")
    == "C1953.4 By decree: {slava_never_meets_heikki} The occasion never came in A: Slava Juric and Heikki Kangas had never met in C, but had met in A. This is how that came about: A1952.4 {slava_meets_heikki} C1952.4 By decree: {slava_misses_heikki}"
}

test "two people may meet later once a decree that they never meet has lapsed" {
  var sitting = Sitting.new(8)
  _ = sitting.answer("decree A1944.10 2")
  expect sitting.says("decree B1944?159").contains("A decree for 1944 lapses in C:")
  expect sitting.says("why C1960.5").ends_with(
    "B1944.10 By decree: Lucia Bruno and Felipe Pacheco never meet. [B only] | So in 1960, Lucia Bruno and Felipe Pacheco were not kept apart for good in C, but were kept apart for good in B. C1960.5 Lucia Bruno meets Felipe Pacheco in a quarrel about a fence. [C only]"
  )
}

test "a later decree about their meeting lapses while they're kept apart" {
  var sitting = Sitting.new(8)
  _ = sitting.answer("decree A1952.4 1")
  _ = sitting.answer("decree B1953.4 {each(1, 2)}")
  expect sitting.says("decree C1952.4 2").contains(
    "\" D1952.4 Slava Juric and Heikki Kangas were kept apart for good in D, but were not kept apart for good in C."
  )
  expect sitting.says("find Slava Juric Heikki") == "D1952.4 By decree: {slava_never_meets_heikki}"
}

test "set against a miss, never meeting only matters if they'd have met later" {
  var sitting = Sitting.new(8)
  _ = sitting.answer("decree A1952.4 1")
  parting = "B1952.4 By decree: {slava_misses_heikki} C1952.4 By decree: {slava_never_meets_heikki}"
  expect sitting.says("decree B1952.4 2").contains(
    "{parting} Nothing differs until that moment in 1952. From there on, the two agree on 40 events and differ on 3."
  )
  expect citations_in(sitting.answer("differences")) == ["B1953.4", "B1955.3", "B1958.2"]
  expect sitting.says("why never meet") == "B and C differ here because you said so. {parting}"
  expect sitting.says("why B1953.4")
    .starts_with("B and C differ here because of a decree, 1 step back. {parting} |")

  _ = sitting.answer("decree A1967.2 1")
  expect sitting.says("decree D1967.2 2").contains("They are the same in every event.")
}

test "a miss and never meeting go the same way, if the two wouldn't have met later" {
  var sitting = Sitting.new(8)
  _ = sitting.answer("decree A1967.2 1")
  _ = sitting.answer("decree B1967.2 2")
  couple = "Zora Vukovich and Matthew Polglase"
  expect sitting.says("differences") == "B and C agree on all of that."
  expect sitting.says("why C1967.2")
    == "B1967.2 By decree: {couple} miss each other by a minute. C1967.2 By decree: {couple} never meet. It goes the same way in B and C. Nothing that bore on it was different."
}

test "a life parts at the meeting that was ruled out, and not at the decree" {
  var sitting = Sitting.new(8)
  _ = sitting.answer("decree A1952.4 1")
  _ = sitting.answer("decree B1952.4 2")
  told = sitting.says("person Slava Juric")
  expect told.contains(
    "In B: Came in 1946; a dressmaker; married Heikki Kangas; left in 1958. This parts from A in 1952:"
  )
  expect told.contains(
    "In C: Came in 1946; a dressmaker; left in 1958. This parts from B in 1953: B1952.4 By decree: {slava_misses_heikki} C1952.4 By decree: {slava_never_meets_heikki} |"
  )
  expect told.ends_with("[B only] And then, in C: C1958.1 Slava Juric leaves for the Klondike.")
}

test "whatif lists neither never meeting nor a meeting that it has ruled out" {
  var sitting = Sitting.new(8)
  expect sitting.says("whatif never") == "A has no such possibility."
  expect sitting.says("whatif 1968 Polglase meets").starts_with(
    "A1968?117 Loveday Polglase meets Onni Aho in the line at the post office. [6%] A1968?118 "
  )
  _ = sitting.answer("decree A1952.4 2")
  expect sitting.says("whatif never") == "B has no such possibility."
  expect sitting.says("whatif 1953-1969 Slava meets Heikki")
    == "B has no such possibility then. The nearest is in 1952."
}
