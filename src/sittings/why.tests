// The chains of causes that `why` gives, and its answers where nothing differs.
import ./sitting { Sitting, citations_in }

test "why follows a difference forward from the decree" {
  var sitting = Sitting.new(8)
  _ = sitting.answer("decree 1878.1 1")
  expect sitting.says("why 1878.1").starts_with("A and B differ here because you said so. A1878.1")
  told = sitting.says("why thrown out of work")
  expect told.starts_with("A and B differ here because of a decree, 1 step back.")
  expect told.contains("B1878.1 By decree: The mine fails.")
  expect told.contains("So in 1878, the mine was closed in B, but was booming in A.")
  expect told.contains("is thrown out of work with the mine shut. [B only]")
}

test "a chain names what made the versions differ, and not what only said it again" {
  var sitting = Sitting.new(8)
  _ = sitting.answer("decree A1893.4 1")

  // The miners have had a grievance in both since 1922, so A1932.2, a wage cut, changes nothing.
  told = sitting.says("why A1935.1")
  expect told.contains(
    "B1932.2 Otto Salo leads the miners out on strike, and wins better pay and sound timbering. [B only] | So in 1935, the miners were content in B, but had a grievance in A."
  )
  expect not told.contains("A1932.2")
}

test "a decree that was taken back isn't blamed for what another one did" {
  var sitting = Sitting.new(8)
  _ = sitting.answer("decree A1877.4 1")
  _ = sitting.answer("decree B1877.4 1")
  expect sitting.says("compare A C").contains("They are the same in every event.")

  _ = sitting.answer("decree A1874.9 1")
  told = sitting.says("why C1877.4 D")
  expect told.starts_with("D and C differ here because of a decree, 1 step back.")
  expect told.contains("D1874.9 By decree: John Rodda never comes to the town.")
  expect told.ends_with("in D. C1877.4 By decree: Josephine Quinn marries John Rodda. [C only]")
}

test "a chain goes on past a decree that only changed a mayor's ticket" {
  var sitting = Sitting.new(28)
  _ = sitting.answer("decree A1878.1 1")
  _ = sitting.answer("decree B1944.1 1")
  expect sitting.says("why C1944.1 B").starts_with("B and C differ here because you said so.")

  chain = """
    A1878.1   The mine cuts a rich new vein, and the company takes on every man it
              can find.
    C1878.1   By decree: The mine fails. The pumps are drawn and the shafts left to
              flood.
       |      So in 1878, the mine was closed in C, but was booming in A.
    C1878.8   Filip Juric is thrown out of work with the mine shut. [C only]
       |      So in 1883, Filip Juric was without a trade in C, but was a miner in
              A.
    C1883.4   Filip Juric takes up a farm in the valley. [C only]
       |      So in 1913, Filip Juric was a farmer in C, but was a miner in A.
    C1913.1   Filip Juric raises a subscription for an irrigation ditch. [C only]
       |      So in 1916, the town had an irrigation ditch in C, but lacked an
              irrigation ditch in A.
    C1916.3   Slavko Maric comes from Croatia, a farmer, aged 18. [C only]
       |      So in 1944, Slavko Maric was living in town in C, but had never
              appeared in A.
    C1944.1   By decree: Slavko Maric is elected mayor with the company's backing.
              [C only]
              Without that decree: Slavko Maric is elected mayor as a reformer.
    """
  expect sitting.answer("compare A C").contains("became mayor\n{"-".repeat(47)}\n{chain}\n\nLives")
  expect sitting.says("compare A C")
    .contains("with the company's backing. [C only] Nothing differs until that moment in 1878.")
  expect sitting.answer("why C1944.1 A").trim()
    == "A and C differ here because of a decree, 5 steps back.\n\n{chain}"
}

test "a chain goes on past a decree that only changed how someone died" {
  var sitting = Sitting.new(8)
  _ = sitting.answer("decree A1878.1 1")
  _ = sitting.answer("decree A1878.4 1")
  expect sitting.answer("why B1884.1 C").trim() == """
    C and B differ here because of a decree, 3 steps back.

    C1878.1   The mine cuts a rich new vein, and the company takes on every man it
              can find.
    B1878.1   By decree: The mine fails. The pumps are drawn and the shafts left to
              flood.
       |      So in 1878, the mine was closed in B, but was booming in C.
    C1878.2   The timbers give way on the 400-foot level, with a shift below.
              [C only]
       |      So in 1878, the year had brought no cave-in in B, but had brought a
              cave-in in C.
    C1878.4   By decree: John Rodda dies in the fire, aged 30. [C only]
              Without that decree: John Rodda dies in the cave-in, aged 30.
       |      So in 1884, John Rodda was living in town in B, but was dead in C.
    B1884.1   John Rodda is elected mayor as a reformer. [B only]
    """
  expect not sitting.says("why B1884.1 A").contains("Without that decree")
}

test "a chain ends at a mayor's decreed ticket for what turned on who held the town hall" {
  var sitting = Sitting.new(14)
  _ = sitting.answer("decree A1941.1 2")
  _ = sitting.answer("decree B1968.7 1")
  election = "C1968.7 By decree: Tekla Koski is elected mayor as a reformer. [C only]"
  told = sitting.says("why C1968.7 A")
  expect told.starts_with("A and C differ here because of a decree, 2 steps back. A1941.1")
  expect told.ends_with(
    "Tekla Koski was rich in C, but was of modest means in A. {election} Without that decree: Tekla Koski is elected mayor with the company's backing."
  )
  expect sitting.says("why C1969.2 A")
    == "A and C differ here because of a decree, 1 step back. {election} | So in 1969, the town hall was held by reformers in C, but was held by the company's friends in A. C1969.2 Drago Barac pays for a union hall. [C only]"
}

test "a chain ends at a decreed trade for what needed that trade, though luck's was a trade too" {
  var sitting = Sitting.new(8)
  _ = sitting.answer("decree A1878.1 1")
  _ = sitting.answer("decree B1939.1 1")
  shop = "C1939.1 By decree: Richard Pascoe opens a shop on Main Street. [C only]"
  told = sitting.says("why C1939.1 A")
  expect told.starts_with("A and C differ here because of a decree, 4 steps back.")
  expect told.ends_with("{shop} Without that decree: Richard Pascoe takes up a farm in the valley.")
  expect sitting.says("why C1941.1 A")
    == "A and C differ here because of a decree, 1 step back. {shop} | So in 1941, Richard Pascoe was a shopkeeper in C, but was without a trade in A. C1941.1 Richard Pascoe boards up his shop. [C only]"
}

test "a link that sets namesakes against each other gives their years, and its entries don't" {
  var sitting = Sitting.new(1339)
  chain = """
    A1956.1   Otto Koski is elected mayor as a reformer.
    B1956.1   By decree: Otto Koski stands for mayor, and loses by eleven votes.
       |      So in 1958, the town had Otto Koski (born 1889) as mayor in B, but had
              Otto Koski (born 1918) as mayor in A.
    B1958.3   With Otto Koski gone, the town has no mayor. [B only]
    """
  expect sitting.answer("decree A1956.1 1").contains(chain)
  expect sitting.answer("why B1958.3").contains(chain)
}

test "why with words explains the foremost difference, cites five more and counts the rest" {
  var sitting = Sitting.new(8)
  _ = sitting.answer("decree A1878.1 1")
  expect sitting.answer("why school").trim().ends_with("""
    A1885.5   Rodolfo Pacheco raises a subscription for a school. [A only]

    You might also ask about
    ------------------------
    A1893.2   The fire takes the school. [A only]
    A1908.4   Maeve Harrington raises a subscription for a school. [A only]
    A1923.4   The school closes its doors. [A only]
    A1930.1   Juana Pacheco pays for a school. [A only]
    A1946.3   The school closes its doors. [A only]
              And 14 more.
    """)
}

test "why says so when nothing differs" {
  var sitting = Sitting.new(8)
  expect sitting.says("why 1870.1") == "There's only one version so far. Decree something first."
  _ = sitting.answer("decree 1878.1 1")
  expect sitting.says("why 1870.1").ends_with("Nothing that bore on it was different.")
  expect sitting.says("why dragons") == "No difference between A and B mentions that."
  expect sitting.says("differences 1870-1877") == "A and B agree on all of that."
  expect sitting.says("why B1878.1 B") == "It takes two different versions to compare."
}

test "why shows a shared event under each version's citation" {
  var sitting = Sitting.new(8)
  _ = sitting.answer("decree A1878.1 1")
  expect citations_in(sitting.answer("why A1878.3")).first_items(2) == ["A1878.3", "B1878.2"]
}

test "someone who's spared in one version isn't said to be spared where he was already dead" {
  var sitting = Sitting.new(8)
  _ = sitting.answer("decree A1878.1 1")
  _ = sitting.answer("decree B1925.1 1")
  told = sitting.says("why C1925.1 A")
  expect told.starts_with(
    "C1925.1 By decree: John Rodda comes close to death, and lives. The occasion never came in A: John Rodda was living in town in C, but was dead in A. This is how that came about: A1878.1"
  )
  expect told.ends_with("A1878.4 John Rodda dies in the cave-in, aged 30. [A only]")
  expect sitting.says("why C1925.1 B").starts_with("B and C differ here because you said so.")

  // A miner at a working mine could have been laid off, and wasn't.
  _ = sitting.answer("decree B1878.8 2")
  expect sitting.says("why D1878.8 A").starts_with(
    "D1878.8 By decree: Edgar Opie hangs on to his living for another year. It goes the same way in A and D, although the mine was closed in D, but was booming in A."
  )
}

test "an heir who's decreed to get nothing isn't passed over in a living mother's will" {
  var sitting = Sitting.new(3)
  nothing = "Emma Trevena inherits nothing this year."
  expect sitting.says("decree A1928.11").contains("You could decree instead: 1 {nothing}")
  expect sitting.says("decree A1928.11 1")
    .contains("B1930.1 Emma Trevena inherits the fortune of Ada Opie.")
  expect not sitting.says("decree B1928.3 2").contains("lapses")
  expect sitting.says("read 1928")
    .contains("C1928.10 By decree: {nothing} C1928.11 Ada Opie is elected mayor")

  _ = sitting.answer("decree A1928.3 2")
  expect sitting.says("why C1928.10 D")
    == "C1928.10 By decree: {nothing} It goes the same way in D and C. Nothing that bore on it was different."
}
