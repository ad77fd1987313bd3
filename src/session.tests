import ./luck
import ./samples { PossibilityPick, EventPick, decree_for, possibility_for }

fn Session.says(edit self, line: Str) -> Text { @answer(line).words().list().join(" ") }

test "the outline leaves out everyday events, which their years have" {
  var session = Session.new(8)
  outline = session.says("read")
  expect outline.contains("marries") and not outline.contains("is born")
  expect session.opening().contains(session.answer("read"))
  expect session.says("read all").contains("is born")
  expect session.says("read 1870").count("comes from") == 16
  expect session.says("READ 1870-1871") == "{session.says("read 1870")} {session.says("read 1871")}"
}

test "find looks for all of its words, in any case" {
  var session = Session.new(8)
  expect session.answer("find MINE fails").starts_with("A1941.")
  expect session.says("find dragons") == "The chronicle of A records nothing of that."
}

test "children stay with a father who stays" {
  var session = Session.new(1)
  told = session.says("read 1906")
  expect told.contains("A1906.2 Petar Juric will not leave with Tereza Vidmar")
  expect not told.contains("is taken away")
}

test "the mother has first claim on her children, though she left years before their father" {
  var session = Session.new(1)
  expect session.says("find Tereza Vidmar")
    .contains("A1906.1 Tereza Vidmar leaves for San Francisco.")
  expect session.says("read 1909").contains(
    "A1909.3 Petar Juric leaves town with Mara Vidmar. A1909.4 Jelena Juric is taken away by her mother, Tereza Vidmar. A1909.5 Milka Juric is taken away by her mother, Tereza Vidmar."
  )
  expect session.says("decree A1909.4")
    .contains("instead: 1 Jelena Juric is taken away by her father, Petar Juric.")
}

test "a line that makes no sense gets advice" {
  var session = Session.new(8)
  expect session.answer("  ") == ""
  expect session.says("dance") == "That isn't a command. Type help to see them."
  expect session.says("find") == "Write it as: find WORDS"
  expect session.says("read 1900-1890") == "Put the earlier year first, as in 1880-1890."
  for years in ["1869", "1970", "1900-", "soon", "99999999999999999999999"] {
    expect session.says("read {years}") == "The chronicle's years run from 1870 to 1969."
  }
}

test "the opening offers to make the mine fail" (seed: u64) {
  expect Session.new(seed).opening().contains("  1  The mine fails.")
}

test "a decree starts a new version, and the old one reads as it did" {
  var session = Session.new(8)
  original = session.answer("read all")
  expect session.says("decree 1878.1 1").contains("You are reading version B.")
  expect session.says("read 1878").starts_with("B1878.1 By decree: The mine fails.")
  expect session.answer("read all") != original
  expect session.says("switch a") == "You are reading version A."
  expect session.answer("read all") == original
}

test "any version can be branched, whichever is being read" {
  var session = Session.new(8)
  _ = session.answer("decree A1878.1 1")
  _ = session.answer("decree A1870.1 1")
  _ = session.answer("decree B1870.2 1")
  listed = session.says("versions")
  expect listed.starts_with(
    "A The century as luck had it. B From A, at B1878.1. By decree: The mine"
  )
  expect listed.contains("C From A, at C1870.1.") and listed.contains("* D From B, at D1870.2.")
  expect session.says("read 1878").contains("By decree: The mine fails.")
}

test "what a decree prevented is listed, and can be decreed back" {
  var session = Session.new(8)
  original = session.says("find meets")
  _ = session.answer("decree 1870.1 1")
  expect session.says("decree B1870.1")
    .contains("never comes to the town. You could decree instead: 1")
  _ = session.answer("decree B1870.1 1")
  expect session.says("find meets").replace("C1", "A1") == original
}

test "a decree that can't be made starts no version" {
  var session = Session.new(8)
  for number in ["0", "4", "9223372036854775807"] {
    expect session.says("decree 1878.1 {number}")
      == "There's no such outcome. To list them, type: decree A1878.1"
  }

  expect session.says("decree 1878.1 fail") == "Write it as: decree EVENT [N]"
  expect session.says("decree 1878") == "Name an event as the chronicle does, as in A1884.3."
  expect session.says("decree 1878.0 1") == "The chronicle of A has no such event in 1878."
  expect session.says("decree B1878.1 1") == "There's no such version. Type versions to see them."
  expect session.says("versions") == "* A The century as luck had it."
}

test "why follows a difference forward from the decree" {
  var session = Session.new(8)
  _ = session.answer("decree 1878.1 1")
  expect session.says("why 1878.1").starts_with("A and B differ here because you said so. A1878.1")
  told = session.says("why thrown out of work")
  expect told.starts_with("A and B differ here because of a decree, 1 step back.")
  expect told.contains("B1878.1 By decree: The mine fails.")
  expect told.contains("So in 1878, the mine was closed in B, but was booming in A.")
  expect told.contains("is thrown out of work with the mine shut. [B only]")
}

test "a chain names what made the versions differ, and not what only said it again" {
  var session = Session.new(8)
  _ = session.answer("decree A1893.4 1")

  // The miners have had a grievance in both since 1922, so A1932.2, a wage cut, changes nothing.
  told = session.says("why A1935.1")
  expect told.contains(
    "B1932.2 Otto Salo leads the miners out on strike, and wins better pay and sound timbering. [B only] | So in 1935, the miners were content in B, but had a grievance in A."
  )
  expect not told.contains("A1932.2")
}

test "a decree that was taken back isn't blamed for what another one did" {
  var session = Session.new(8)
  _ = session.answer("decree A1877.4 1")
  _ = session.answer("decree B1877.4 1")
  expect session.says("compare A C").contains("They are the same in every event.")

  _ = session.answer("decree A1874.9 1")
  told = session.says("why C1877.4 D")
  expect told.starts_with("D and C differ here because of a decree, 1 step back.")
  expect told.contains("D1874.9 By decree: John Rodda never comes to the town.")
}

test "a chain goes on past a decree that only changed a mayor's ticket" {
  var session = Session.new(28)
  _ = session.answer("decree A1878.1 1")
  _ = session.answer("decree B1944.1 1")
  expect session.says("why C1944.1 B").starts_with("B and C differ here because you said so.")

  chain = """
    A1878.1   The mine cuts a rich new vein, and the company takes on every man it
              can find.
    C1878.1   By decree: The mine fails. The pumps are drawn and the shafts left to
              flood.
       |      So in 1878, the mine was closed in C, but was booming in A.
    C1878.8   Filip Juric is thrown out of work with the mine shut. [C only]
       |      So in 1883, Filip Juric was without a trade in C, but was a miner in
              A.
    C1883.4   Filip Juric takes up a farm in the valley. [C only]
       |      So in 1913, Filip Juric was a farmer in C, but was a miner in A.
    C1913.1   Filip Juric raises a subscription for an irrigation ditch. [C only]
       |      So in 1916, the town had an irrigation ditch in C, but lacked an
              irrigation ditch in A.
    C1916.3   Slavko Maric comes from Croatia, a farmer, aged 18. [C only]
       |      So in 1944, Slavko Maric was living in town in C, but had never
              appeared in A.
    C1944.1   By decree: Slavko Maric is elected mayor with the company's backing.
              [C only]
              Without that decree: Slavko Maric is elected mayor as a reformer.
    """
  expect session.answer("compare A C").contains("became mayor\n{"-".repeat(47)}\n{chain}\n\nLives")
  expect session.says("compare A C")
    .contains("with the company's backing. [C only] Nothing differs until that moment in 1878.")
  expect session.answer("why C1944.1 A").trim()
    == "A and C differ here because of a decree, 5 steps back.\n\n{chain}"
}

test "a chain goes on past a decree that only changed how someone died" {
  var session = Session.new(8)
  _ = session.answer("decree A1878.1 1")
  _ = session.answer("decree A1878.4 1")
  expect session.answer("why B1884.1 C").trim() == """
    C and B differ here because of a decree, 3 steps back.

    C1878.1   The mine cuts a rich new vein, and the company takes on every man it
              can find.
    B1878.1   By decree: The mine fails. The pumps are drawn and the shafts left to
              flood.
       |      So in 1878, the mine was closed in B, but was booming in C.
    C1878.2   The timbers give way on the 400-foot level, with a shift below.
              [C only]
       |      So in 1878, the year had brought no cave-in in B, but had brought a
              cave-in in C.
    C1878.4   By decree: John Rodda dies in the fire, aged 30. [C only]
              Without that decree: John Rodda dies in the cave-in, aged 30.
       |      So in 1884, John Rodda was living in town in B, but was dead in C.
    B1884.1   John Rodda is elected mayor as a reformer. [B only]
    """
  expect not session.says("why B1884.1 A").contains("Without that decree")
}

test "a chain ends at a mayor's decreed ticket for what turned on who held the town hall" {
  var session = Session.new(14)
  _ = session.answer("decree A1941.1 2")
  _ = session.answer("decree B1968.7 1")
  election = "C1968.7 By decree: Tekla Koski is elected mayor as a reformer. [C only]"
  told = session.says("why C1968.7 A")
  expect told.starts_with("A and C differ here because of a decree, 2 steps back. A1941.1")
  expect told.ends_with(
    "Tekla Koski was rich in C, but was of modest means in A. {election} Without that decree: Tekla Koski is elected mayor with the company's backing."
  )
  expect session.says("why C1969.2 A")
    == "A and C differ here because of a decree, 1 step back. {election} | So in 1969, the town hall was held by reformers in C, but was held by the company's friends in A. C1969.2 Drago Barac pays for a union hall. [C only]"
}

test "a chain ends at a decreed trade for what needed that trade, though luck's was a trade too" {
  var session = Session.new(8)
  _ = session.answer("decree A1878.1 1")
  _ = session.answer("decree B1939.1 1")
  shop = "C1939.1 By decree: Richard Pascoe opens a shop on Main Street. [C only]"
  expect session.says("why C1939.1 A")
    .ends_with("{shop} Without that decree: Richard Pascoe takes up a farm in the valley.")
  expect session.says("why C1941.1 A")
    == "A and C differ here because of a decree, 1 step back. {shop} | So in 1941, Richard Pascoe was a shopkeeper in C, but was without a trade in A. C1941.1 Richard Pascoe boards up his shop. [C only]"
}

test "why says so when nothing differs" {
  var session = Session.new(8)
  expect session.says("why 1870.1") == "There's only one version so far. Decree something first."
  _ = session.answer("decree 1878.1 1")
  expect session.says("why 1870.1").ends_with("Nothing that bore on it was different.")
  expect session.says("why dragons") == "No difference between A and B mentions that."
  expect session.says("differences 1870-1877") == "A and B agree on all of that."
  expect session.says("why B1878.1 B") == "It takes two different versions to compare."
}

test "someone who's spared in one version isn't said to be spared where he was already dead" {
  var session = Session.new(8)
  _ = session.answer("decree A1878.1 1")
  _ = session.answer("decree B1925.1 1")
  told = session.says("why C1925.1 A")
  expect told.starts_with(
    "C1925.1 By decree: John Rodda comes close to death, and lives. The occasion never came in A: John Rodda was living in town in C, but was dead in A. This is how that came about: A1878.1"
  )
  expect told.ends_with("A1878.4 John Rodda dies in the cave-in, aged 30. [A only]")
  expect session.says("why C1925.1 B").starts_with("B and C differ here because you said so.")

  // A miner at a working mine could have been laid off, and wasn't.
  _ = session.answer("decree B1878.8 2")
  expect session.says("why D1878.8 A").starts_with(
    "D1878.8 By decree: Edgar Opie hangs on to his living for another year. It goes the same way in A and D, although the mine was closed in D, but was booming in A."
  )
}

test "why sets an event against the last comparison, or else against its version's parent" {
  var session = Session.new(8)
  _ = session.answer("decree A1878.1 1")
  _ = session.answer("decree B1870.1 1")
  expect session.says("why B1878.1").contains("the same way in B and C")
  expect session.says("why A1878.1").starts_with("A and C differ")
  expect session.says("why B1878.1 A").starts_with("A and B differ")
  _ = session.answer("decree A1870.2 1")
  expect session.says("why B1878.1").starts_with("A and B differ")
}

// Returns a sitting that's reading C, where B and C each made one small change to A.
fn three_versions() -> Session {
  var session = Session.new(8)
  _ = session.answer("decree A1876.4 1")
  _ = session.answer("decree A1968.1 1")
  session
}

const missed_meeting =
  "B1876.4 By decree: Josephine Quinn and John Rodda miss each other by a minute."

const meeting = "Josephine Quinn meets John Rodda sheltering from a hailstorm."

test "why finds a difference by the words for what a decree prevented" {
  var session = Session.new(8)
  _ = session.answer("decree A1876.4 1")
  expect session.says("why miss each other")
    == "A and B differ here because you said so. A1876.4 {meeting} {missed_meeting}"
}

test "a report on two versions can be followed up while reading a third" {
  var session = Session.new(8)
  _ = session.answer("decree A1878.1 1")
  _ = session.answer("decree A1941.1 2")
  _ = session.answer("compare A B")
  expect session.answer("differences 1884").trim().lines() == [
    "B1884.1   John Rodda is elected mayor as a reformer. [B only]",
    "B1884.2   Ilmari Maki takes up a farm in the valley. [B only]",
    "B1884.3   Joel Rodda is born to Josephine Quinn and John Rodda. [B only]",
    "A1884.1   Niilo Maki is born to Jelena Matich and Ilmari Maki. [A only]",
  ]
  told = session.says("why John Rodda mayor")
  expect told.starts_with("A and B differ here because of a decree, 3 steps back.")
  expect told.starts_with(session.says("why B1884.1"))
}

test "following up a report leaves the reader in the same version" {
  var session = three_versions()
  _ = session.answer("compare A B")
  expect citations_in(session.answer("differences"))
    == ["A1876.4", "B1876.4", "A1877.4", "B1877.4", "A1878.5", "B1878.5"]
  expect session.says("versions").contains("* C From A")
}

test "a decree's report can be followed up after a switch" {
  var session = three_versions()
  _ = session.answer("switch B")
  expect session.says("differences 1876-1878") == "A and C agree on all of that."
  expect session.says("why Rodda") == "No difference between A and C mentions that."
  expect citations_in(session.answer("differences 1968")) == ["A1968.1", "C1968.1"]
}

test "a follow-up keeps the report's order, and a refused comparison doesn't count" {
  var session = three_versions()
  _ = session.answer("switch A")
  _ = session.answer("compare C B")
  expect session.says("compare B B") == "It takes two different versions to compare."
  expect session.says("compare A Q") == "There's no such version. Type versions to see them."
  expect session.says("differences 1876") == "C1876.4 {meeting} {missed_meeting}"
}

test "why EVENT and a bare compare go by the version being read, and only compare is followed up" {
  var session = three_versions()
  _ = session.answer("compare A B")
  expect session.says("why 1968.1").starts_with("A and C differ here because you said so.")
  expect session.says("differences 1876") == "A1876.4 {meeting} {missed_meeting}"
  expect session.says("compare").starts_with("The historian compares C with A")
  expect session.says("differences 1876") == "A and C agree on all of that."
}

test "there's nothing to follow up until there's a second version" {
  var session = Session.new(8)
  for line in ["differences", "differences 1884", "why John Rodda"] {
    expect session.says(line) == "There's only one version so far. Decree something first."
  }
}

test "a person's lives are grouped by version, with the reason that each parts from the last" {
  var session = Session.new(8)
  _ = session.answer("decree A1878.1 1")
  _ = session.answer("decree A1930.1 1")
  told = session.says("person john RODDA")
  expect told.contains(
    "In A and C: Came in 1874; a miner; married Josephine Quinn; died in 1878, aged 30."
  )
  expect told.contains(
    "In B: Came in 1874; a miner; married Josephine Quinn; a farmer; mayor in 1884;"
  )
  expect told.contains("This parts from A in 1878: A1878.1")
  expect told.contains("A1878.4 John Rodda dies in the cave-in, aged 30. [A only] And then, in B:")
  expect session.says("person Aino Maki")
    .contains("In B: Never born: Jelena Matich and Ilmari Maki never meet.")
}

test "someone who loses a post in one version didn't lead the same life in both" {
  var session = Session.new(8)
  _ = session.answer("decree A1923.1 1")
  told = session.says("person Maeve Harrington")
  expect told.contains("In A: Came in 1878;") and told.contains("In B: Came in 1878;")
  expect told.contains("This parts from A in 1928:")
  expect told.contains(
    "B1928.5 Without the hospital, there is no more work for Maeve Harrington as doctor. [B only]"
  )
}

test "someone who only loses a post is counted among those who lived differently" {
  var session = Session.new(8)
  report = session.says("decree A1878.1 1")
  expect session.says("person Ellen Crowley").contains("no more work for Ellen Crowley")
  expect report.contains("Of the 69 people who are in both, 59 lived differently.")
}

test "saving a mayor makes a difference to her" {
  var session = Session.new(8)
  report = session.says("decree A1964.1 1")
  told = session.says("person Juana Pacheco")
  rise = "Born in 1887; a shopkeeper; grew rich; founded the school; knew poverty; mayor in 1948"
  defeat = "A1964.1 Matthew Polglase is elected mayor as a reformer."
  expect told.contains("In A: {rise}; voted out in 1964; died in 1969, aged 82.")
  expect told.contains("boards up her shop. {defeat} A1969.1 Juana Pacheco dies")
  expect told.contains("In B: {rise}; died in 1969, aged 82. This parts from A in 1964: {defeat}")
  expect report.contains("Of the 156 people who are in both, 2 lived differently.")
  expect report.contains("B1964.1 Juana Pacheco, whose two lives part in 1964.")
}

test "a mayor is voted out each time that it happens, but not after dying in office" {
  var session = Session.new(8)
  expect session.says("person Miguel Ybarra")
    .contains("mayor in 1932; voted out in 1936; mayor in 1940; died in 1942, aged 63.")
  for name in ["Miguel Ybarra", "Abigail Shea", "Marcos Ochoa"] {
    expect session.answer("person {name}").trim().lines().last() is some(last)
      and last.contains("{name} dies")
  }

  expect session.says("decree A1932.5 2")
    .contains("mayor in 1932; voted out in 1936; knew poverty; mayor in 1948; voted out in 1964;")
}

test "losing to another ticket, or to someone else, is a different life" {
  var session = Session.new(8)
  (number, count, defeat) = each(
    (1, 4, "B1932.5 By decree: Miguel Ybarra is elected mayor as a reformer."),
    (2, 5, "And then, in B: B1932.6 Juana Pacheco is elected mayor as a reformer."),
  )
  expect session.says("decree A1932.5 {number}").contains("in both, {count} lived differently.")
  told = session.says("person Dolores Ochoa")
  expect told.count("knew poverty; voted out in 1932; 4 children;") == 2
  expect told.contains("This parts from A in 1932: A1932.5") and told.contains(defeat)
}

test "a teacher who keeps his school has another life" {
  var session = Session.new(8)
  expect session.says("decree A1946.3 1")
    .contains("156 people who are in both, 9 lived differently.")
  expect session.says("person Heikki Kangas").contains(
    "In B: Born in 1922; a teacher; married Domenica Massoglia; 2 children; still there in 1969. This parts from A in 1946:"
  )
}

test "someone who is only in a branch can be asked about from anywhere" {
  var session = Session.new(8)
  expect session.says("person Joel Rodda") == "Nobody of that name appears in any version."
  _ = session.answer("decree A1878.1 1")
  _ = session.answer("switch A")
  told = session.says("person Joel Rodda")
  expect told.contains(
    "In A: Never born: Josephine Quinn and John Rodda meet, but are not together in 1884."
  )
  expect told.contains("In B: Born in 1884;")
}

test "parents who are still courting aren't said to be apart" {
  var session = Session.new(3)
  _ = session.answer("decree A1941.1 1")
  expect session.says("read 1943").contains("Livia Actis marries Otto Lehto.")
  expect session.says("person Antti Lehto 1943").contains(
    "In B: Never born: Livia Actis and Otto Lehto meet, but have not married by the start of 1943."
  )
}

test "a mother's death isn't told as a childless year" {
  var session = Session.new(8)
  _ = session.answer("decree A1879.3 1")
  lead = "Never born: Ersilia Costa and Marcos Ochoa"
  parted = "In C: {lead} meet, but are not together in 1879."
  expect session.says("decree A1877?29").contains(parted)

  told = session.says("person Dolores Ochoa 1879")
  expect told.contains("In B: {lead} marry, but have no child in 1879. This parts from A in 1879:")
  expect told.ends_with(
    "{parted} This parts from A in 1879: C1877.1 By decree: Ersilia Costa dies of an illness, aged 35. [C only] | So in 1879, Ersilia Costa was dead in C, but was living in town in A. A1879.3 Dolores Ochoa is born to Ersilia Costa and Marcos Ochoa. [A only]"
  )
}

test "namesakes are told apart by their years of birth" {
  var session = Session.new(8)
  _ = session.answer("decree A1878.1 1")
  expect session.says("person Dolores Ochoa")
    .ends_with("shared. Dolores Ochoa 1879 Dolores Ochoa 1945")
  expect session.says("person Dolores Ochoa 1945").starts_with("Dolores Ochoa, born 1945")
}

test "a link that sets namesakes against each other gives their years, and its entries don't" {
  var session = Session.new(1339)
  chain = """
    A1956.1   Otto Koski is elected mayor as a reformer.
    B1956.1   By decree: Otto Koski stands for mayor, and loses by eleven votes.
       |      So in 1958, the town had Otto Koski (born 1889) as mayor in B, but had
              Otto Koski (born 1918) as mayor in A.
    B1958.3   With Otto Koski gone, the town has no mayor. [B only]
    """
  expect session.answer("decree A1956.1 1").contains(chain)
  expect session.answer("why B1958.3").contains(chain)
}

test "a decree is answered with the historian's report" {
  var session = Session.new(8)
  report = session.answer("decree A1878.1 1")
  expect report.starts_with(session.answer("compare").trim())
  told = session.says("compare A B")
  expect told.contains("Nothing differs until that moment in 1878.")
  expect told.contains("The town lacked a firehouse in B, but had a firehouse in A.")
  expect told.contains("Why B ends without the firehouse")
  expect told.contains("Why Jalmari Koski, a stranger to A, became mayor")
  expect told.contains("In B: Never born: Jelena Matich and Ilmari Maki never meet.")
  expect session.says("compare A") == told
  expect session.says("compare B A").starts_with("The historian compares A with B")
  expect session.says("compare B") == "It takes two different versions to compare."
}

test "the report tells of a decree that has lapsed" {
  var session = Session.new(8)
  _ = session.answer("decree A1887.1 2")
  told = session.says("decree B1878.1 1")
  expect told.contains("A decree for 1887 lapses in C: \"The mine cuts a rich new vein")
  expect told.contains("can find.\" C1878.1 The mine was closed in C, but was booming in B.")
}

test "a lapsed decree cites the event since which its obstacle has differed" {
  var session = Session.new(8)
  _ = session.answer("decree A1941.21 1")
  told = session.says("decree B1935.10 1")
  expect told.contains(
    "by a minute.\" C1940.11 Annie Pascoe was married to Niilo Maki in C, but was unattached in B."
  )
  expect told.contains("Of the 154 people who are in both, 12 lived differently.")
  expect session.says("read 1940").contains("C1940.11 Annie Pascoe meets Niilo Maki")
}

test "an heir who's decreed to get nothing isn't passed over in a living mother's will" {
  var session = Session.new(3)
  nothing = "Emma Trevena inherits nothing this year."
  expect session.says("decree A1928.11").contains("You could decree instead: 1 {nothing}")
  expect session.says("decree A1928.11 1")
    .contains("B1930.1 Emma Trevena inherits the fortune of Ada Opie.")
  expect not session.says("decree B1928.3 2").contains("lapses")
  expect session.says("read 1928")
    .contains("C1928.10 By decree: {nothing} C1928.11 Ada Opie is elected mayor")

  _ = session.answer("decree A1928.3 2")
  expect session.says("why C1928.10 D")
    == "C1928.10 By decree: {nothing} It goes the same way in D and C. Nothing that bore on it was different."
}

test "two versions that came out the same are said to be" {
  var session = Session.new(8)
  _ = session.answer("decree A1870.1 1")
  _ = session.answer("decree B1870.1 1")
  expect session.says("compare A C").contains("They are the same in every event.")
}

test "the report tells what happened anyway, and why agrees with it" {
  var session = Session.new(8)
  told = session.says("decree A1878.1 1")
  expect told.contains("Against longer odds in B: B1878.2 Fire breaks out in the lumber yard")
  expect session.says("why B1878.2")
    .contains("It goes the same way in A and B, although the mine was closed in B")
  expect told.contains("Sooner or later: A1941.1 The mine fails.")
  expect told.contains("B1942.1 The young men are called to the war")
  expect session.says("why B1942.1").ends_with("Nothing that bore on it was different.")
}

test "a school that vanishes is traced to its closing" {
  var session = Session.new(3)
  (_, some(thread)) = session.says("decree A1878.1 1").cut_text("Why B ends without the school")
    else panic("the report has this thread")
  expect thread.cut_text("Why ").0.ends_with("B1887.4 The school closes its doors. [B only] ")
}

test "whatif shows twelve, by prominence, then by chance, then in order" {
  var session = Session.new(8)
  expect session.answer("whatif 1922").trim() == """
    A1922?1   Fire breaks out in a bakery and sweeps through the town. [7%]
    A1922?99  The school closes its doors. [5%]
    A1922?5   Miguel Pacheco leads the miners out on strike. The company breaks it,
              and blacklists him. [3%]
    A1922?6   Miguel Ybarra leads the miners out on strike, and wins better pay and
              sound timbering. [2%]
    A1922?2   Typhoid goes from house to house. [2%]
    A1922?4   Miguel Pacheco leads the miners out on strike, and wins better pay and
              sound timbering. [under 1%]
    A1922?100 The firehouse sells its engine. [only by decree]
    A1922?101 The last train leaves on the railroad. [only by decree]
    A1922?102 The hospital closes. [only by decree]
    A1922?103 The opera house goes dark. [only by decree]
    A1922?104 Chiara Massoglia pays for a union hall. [only by decree]
    A1922?105 Miguel Pacheco raises a subscription for a union hall.
              [only by decree]
    And 179 more. Narrow them by years or words.
    For the first of those, type: decree A1922?1
    """

  expect session.answer("whatif").trim() == """
    A1896?2   The mine cuts a rich new vein, and the company takes on every man it
              can find. [52%]
    A1878?3   The mine sinks a new level, and finds steady ore. [48%]
    A1905?4   The mine sinks a new level, and finds steady ore. [44%]
    A1923?3   The mine's ore runs thin, and the night shift is let go. [43%]
    A1932?3   The mine sinks a new level, and finds steady ore. [38%]
    A1878?6   The fire takes the school. [38%]
    A1938?12  The fire takes the hospital. [38%]
    A1938?13  The fire takes the opera house. [38%]
    A1938?14  The fire takes the union hall. [38%]
    A1914?3   The mine sinks a new level, and finds steady ore. [34%]
    A1887?3   The mine's ore runs thin, and the night shift is let go. [32%]
    A1941?4   The mine's ore runs thin, and the night shift is let go. [32%]
    And 20,890 more. Narrow them by years or words.
    For the first of those, type: decree A1896?2
    """
}

test "whatif looks for all of its words, and no search changes a number" {
  var session = Session.new(8)
  expect session.answer("whatif 1922 Miguel Ybarra").trim() == """
    A1922?6   Miguel Ybarra leads the miners out on strike, and wins better pay and
              sound timbering. [2%]
    A1922?164 Miguel Ybarra makes a fortune lending money. [under 1%]
    A1922?79  Miguel Ybarra leaves for Chicago. [11%]
    A1922?143 Miguel Ybarra opens a shop on Main Street. [8%]
    A1922?144 Miguel Ybarra takes up a farm in the valley. [4%]
    A1922?27  Miguel Ybarra dies of an illness, aged 43. [under 1%]
    A1922?165 Miguel Ybarra falls into poverty. [only by decree]
    For the first of those, type: decree A1922?6
    """

  expect session.answer("whatif 1920-1922 ybarra LEAVES").trim() == """
    A1922?79  Miguel Ybarra leaves for Chicago. [11%]
    A1920?125 Miguel Ybarra leaves for the Klondike. [only by decree]
    A1921?81  Miguel Ybarra leaves for Detroit. [only by decree]
    For the first of those, type: decree A1922?79
    """

  expect session.answer("whatif all mine fails").trim() == """
    A1932?1   The mine fails. The pumps are drawn and the shafts left to flood.
              [12%]
    A1923?1   The mine fails. The pumps are drawn and the shafts left to flood. [8%]
    A1905?2   The mine fails. The pumps are drawn and the shafts left to flood. [7%]
    A1914?1   The mine fails. The pumps are drawn and the shafts left to flood. [4%]
    A1878?1   The mine fails. The pumps are drawn and the shafts left to flood.
              [only by decree]
    A1887?1   The mine fails. The pumps are drawn and the shafts left to flood.
              [only by decree]
    A1896?1   The mine fails. The pumps are drawn and the shafts left to flood.
              [only by decree]
    For the first of those, type: decree A1932?1
    """
}

test "whatif says when nothing matches, and where the nearest match is" {
  var session = Session.new(8)
  for (search, year) in [
    ("1900 mine fails", 1896),
    ("1966 elected", 1964),
    ("1950-1960 Miguel Ybarra", 1941),
    ("1897-1904 mine fails", 1896),
    ("1901 mine fails", 1905),
  ] {
    expect session.says("whatif {search}")
      == "A has no such possibility then. The nearest is in {year}."
  }

  for search in [
    "xylophone",
    "1922 timbers groan",
    "1922 Ybarra cave-in",
    "only by decree",
    "1922 7%",
  ] {
    expect session.says("whatif {search}") == "A has no such possibility."
  }
}

test "whatif refuses years as read does" {
  var session = Session.new(8)
  expect session.says("whatif 1890-1880 fire") == "Put the earlier year first, as in 1880-1890."
  for years in ["1970", "1900-", "400-foot"] {
    expect session.says("whatif {years}") == "The chronicle's years run from 1870 to 1969."
  }
}

test "once an election is won, those who would have stood later have no possibility" {
  var session = Session.new(8)
  expect session.answer("whatif 1964 mayor").trim() == """
    A1964?62  Digory Polglase is elected mayor as a reformer. [14%]
    A1964?64  Heikki Kangas is elected mayor as a reformer. [8%]
    A1964?65  Domenica Massoglia is elected mayor as a reformer. [8%]
    A1964?66  Sulo Kangas is elected mayor as a reformer. [8%]
    A1964?59  Felipe Pacheco is elected mayor as a reformer. [under 1%]
    A1964?60  Lucia Bruno is elected mayor as a reformer. [under 1%]
    A1964?61  Zora Maric is elected mayor as a reformer. [under 1%]
    A1964?63  Una Lynch is elected mayor as a reformer. [under 1%]
    For the first of those, type: decree A1964?62
    """
}

test "what has good odds is only by decree if something certain is tried first" {
  var session = Session.new(1)
  expect session.answer("whatif 1906 Jelena Juric").trim() == """
    A1906?103 Jelena Juric dies of an illness, aged 5. [under 1%]
    For the first of those, type: decree A1906?103
    """

  expect session.answer("whatif 1909 taken away").trim() == """
    A1909?173 Jelena Juric is taken away by her father, Petar Juric.
              [only by decree]
    A1909?174 Milka Juric is taken away by her father, Petar Juric. [only by decree]
    For the first of those, type: decree A1909?173
    """
}

test "equal chances are listed in order of number" {
  var session = Session.new(1)
  expect session.answer("whatif 1918 fever").trim() == """
    A1918?37  Paolo Bertoglio dies of the fever, aged 76. [13%]
    A1918?42  Emma Bolitho dies of the fever, aged 73. [13%]
    A1918?45  Consuelo Robles dies of the fever, aged 69. [13%]
    A1918?48  Sanna Peltola dies of the fever, aged 68. [13%]
    A1918?65  Kerra Rodda dies of the fever, aged 64. [13%]
    A1918?68  Emma Tregear dies of the fever, aged 64. [13%]
    A1918?71  Dermot Lowney dies of the fever, aged 62. [13%]
    A1918?74  Battista Actis dies of the fever, aged 59. [13%]
    A1918?88  Carlo Rossi dies of the fever, aged 52. [13%]
    A1918?98  Mary Pascoe dies of the fever, aged 51. [13%]
    A1918?139 Selina Trevena dies of the fever, aged 43. [13%]
    A1918?142 Luz Amado dies of the fever, aged 43. [13%]
    And 62 more. Narrow them by years or words.
    For the first of those, type: decree A1918?37
    """
}

test "whatif is about the version being read, and changes nothing" {
  var session = three_versions()
  _ = session.answer("compare A B")
  expect session.says("whatif 1968 marries").starts_with("C1968?")
  expect session.says("differences 1876") == "A1876.4 {meeting} {missed_meeting}"
  expect session.says("versions").contains("* C From A")
}

test "help lists whatif after decree" {
  var session = Session.new(8)
  expect session.says("help").contains(
    "with the Nth whatif [YEARS] [WORDS] what could have happened and didn't, and its chance compare"
  )
}

test "a possibility that's decreed happens, and is a decree like any other" {
  var session = Session.new(8)
  elected = "By decree: Digory Polglase is elected mayor as a reformer."
  expect session.says("whatif 1968 Digory")
    .starts_with("A1968?73 Digory Polglase is elected mayor as a reformer. [14%]")
  report = session.says("decree A1968?73")
  expect report.starts_with(session.says("compare A B"))
  expect report.contains("B1968.1 {elected} [B only] Nothing differs until that moment in 1968.")
  expect report.contains("Of the 156 people who are in both, 2 lived differently.")
  expect report.ends_with("You are reading version B.")
  expect session.says("why B1968.1")
    == "A and B differ here because you said so. B1968.1 {elected} [B only]"
  expect session.says("person Matthew Polglase")
    .contains("In B: Came in 1961; a farmer; mayor in 1964; voted out in 1968;")
  expect session.says("versions").ends_with("* B From A, at B1968.1. {elected}")
  expect session.answer("whatif 1968 mayor").trim().lines() == [
    "B1968?71  Lucia Bruno is elected mayor as a reformer. [under 1%]",
    "B1968?72  Zora Maric is elected mayor as a reformer. [under 1%]",
    "For the first of those, type: decree B1968?71",
  ]
}

test "a fire can be started, decreed away, and started again" {
  var session = Session.new(8)
  fire = "Fire breaks out in a boarding house and sweeps through the town."
  buckets = "A fire in a boarding house is put out with buckets."
  expect session.says("decree 1969?6").contains(
    "Why B ends without the firehouse -------------------------------- B1969.1 By decree: {fire} [B only] | So in 1969,"
  )
  expect session.says("decree B1969.1").contains("You could decree instead: 1 {buckets} For the")
  expect session.says("whatif 1969 fire takes")
    == "B has no such possibility then. The nearest is in 1938."
  _ = session.answer("decree B1969.1 1")
  expect session.says("read 1969")
    .starts_with("C1969.1 By decree: {buckets} C1969.2 Juana Pacheco dies")
  expect session.says("whatif 1969 sweeps")
    == "C1969?6 {fire} [4%] For the first of those, type: decree C1969?6"
  expect session.says("decree c1969?6").contains("D1969.1 By decree: {fire}")
  expect session.says("compare B D").contains("They are the same in every event.")
}

test "a decreed possibility is kept by an earlier branch, and lapses while it's impossible" {
  var session = Session.new(8)
  elected = "Digory Polglase is elected mayor as a reformer."
  _ = session.answer("decree A1968?73")
  expect session.says("decree B1966?12").contains(
    "A decree for 1968 lapses in C: \"{elected}\" C1966.1 Digory Polglase was dead in C, but was living in town in B."
  )
  expect session.says("whatif 1968 Digory")
    == "C has no such possibility then. The nearest is in 1965."
  _ = session.answer("switch A")
  expect session.says("whatif 1968 break off").starts_with("A1968?113 ")
  expect session.says("differences 1968") == "B1968.1 By decree: {elected} [B only]"
  _ = session.answer("decree C1966.1 1")
  expect session.says("read 1968").starts_with("D1968.1 By decree: {elected}")
}

test "an event's other outcome is the same decree by either name" {
  var by_name = Session.new(8), by_number = Session.new(8)
  expect by_name.says("whatif 1968 Vukovich Polglase").starts_with(
    "A1968?113 Zora Vukovich and Matthew Polglase break off their courtship. [12%] For"
  )
  expect by_name.answer("decree A1968?113") == by_number.answer("decree A1968.1 1")
  _ = by_name.answer("decree A1968.1 1")
  expect by_name.says("compare B C").contains("They are the same in every event.")
}

test "those who would have stood later have a possibility once the winner loses" {
  var session = Session.new(8)
  expect session.says("whatif 1964 Ochoa elected").starts_with("A has no such possibility")
  _ = session.answer("decree A1964.1 1")
  expect session.says("whatif 1964 Ochoa elected").starts_with("B1964?")
}

test "a possibility that can't be decreed starts no version" {
  var session = Session.new(8)
  for line in [
    "decree A1922?192",
    "decree A1922?0",
    "why A1870?1",
    "decree A1922?192 1",
    "decree 1922?99999999999999999999",
  ] {
    expect session.says(line) == "A has no such possibility."
  }

  for line in ["decree A1922?79 1", "why 1922?79", "why a1922?079 A", "why A1922?79 Q"] {
    expect session.says(line) == "That didn't happen in A. To make it happen, type: decree A1922?79"
  }

  expect session.says("decree Q1922?1") == "There's no such version. Type versions to see them."
  expect session.says("decree A1850?1") == "The chronicle's years run from 1870 to 1969."
  expect session.says("decree A1922?79 now") == "Write it as: decree EVENT [N]"
  expect session.says("versions") == "* A The century as luck had it."
}

test "a question mark alone doesn't make a name" {
  var session = three_versions()
  for word in ["school?", "1922?", "A1922?x", "?79"] {
    expect session.says("why {word}") == "No difference between A and C mentions that."
    expect session.says("decree {word}") == "Name an event as the chronicle does, as in A1884.3."
  }
}

const fence = "Slava Juric meets Heikki Kangas in a quarrel about a fence."
const miss = "Slava Juric and Heikki Kangas miss each other by a minute."
const strangers = "Slava Juric and Heikki Kangas never meet."

test "never meeting is offered last, for a meeting or a miss, and can be replaced by either" {
  var session = Session.new(8)
  expect session.says("decree A1952.4").contains("instead: 1 {miss} 2 {strangers} For the first")
  expect session.says("decree A1952.4 3").starts_with("There's no such outcome.")
  expect not session.says("decree A1953.4").contains("never")
  _ = session.answer("decree A1952.4 2")
  expect session.says("decree B1952.4")
    .starts_with("B1952.4 By decree: {strangers} You could decree instead: 1 {fence} 2 {miss} For")
  expect session.says("decree B1952.4 1").contains("agree on 40 events and differ on 3.")
  expect session.says("decree C1952.4").contains("instead: 1 {miss} 2 {strangers} For the first")
  expect session.says("compare A C").contains("They are the same in every event.")
  _ = session.answer("decree B1952.4 2")
  expect session.says("decree D1952.4").contains("instead: 1 {fence} 2 {strangers} For the first")
  expect session.says("read 1953").contains("D1953.4 Slava Juric meets Heikki Kangas at a dance.")
}

test "two who never meet have one entry for it, and the usual report" {
  var session = Session.new(8)
  parting = "A1952.4 {fence} B1952.4 By decree: {strangers}"
  report = session.says("decree A1952.4 2")
  expect report.contains(
    "{parting} Nothing differs until that moment in 1952. From there on, the two agree on 40 events and differ on 3."
  )
  expect report.contains("Of the 156 people who are in both, 2 lived differently.")
  expect session.answer("find Slava Juric").trim().lines() == [
    "B1946.8   Slava Juric comes from Croatia, aged 29.",
    "B1949.6   Slava Juric sets up as a dressmaker.",
    "B1952.4   By decree: {strangers}",
    "B1958.1   Slava Juric leaves for the Klondike.",
  ]
  expect session.says("why A1953.4")
    == "A and B differ here because of a decree, 1 step back. {parting} | So in 1953, Slava Juric was unattached in B, but was courting Heikki Kangas in A. A1953.4 Slava Juric marries Heikki Kangas. [A only]"
  expect session.says("versions").ends_with("* B From A, at B1952.4. By decree: {strangers}")
}

test "a couple who missed each other can be kept from their second chance" {
  var session = Session.new(8)
  _ = session.answer("decree A1952.4 1")
  expect session.says("decree B1953.4 2").contains("agree on 37 events and differ on 3.")
  expect session.says("find Slava Juric Heikki")
    == "C1952.4 By decree: {miss} C1953.4 By decree: {strangers}"
}

test "two who never meet have no children, and each is free to meet someone else" {
  var session = Session.new(8)
  report = session.says("decree A1944.10 2")
  expect report.contains("agree on 106 events and differ on 11.")
  expect report.contains("B1946.6 Agnes Harrington meets Felipe Pacheco over a runaway mule.")
  expect session.says("person Alicia Pacheco").contains(
    "In B: Never born: Lucia Bruno and Felipe Pacheco never meet. This parts from A in 1950:"
  )
  expect session.says("find Lucia Bruno")
    .ends_with("B1944.10 By decree: Lucia Bruno and Felipe Pacheco never meet.")

  var other = Session.new(2)
  expect other.says("decree A1966.3 2").contains("agree on 12 events and differ on 3.")
  expect other.says("find Tekla Niemi").ends_with(
    "B1966.3 By decree: Tekla Niemi and Michael Mulcahy never meet. B1967.6 Tekla Niemi meets Pietro Bianchi in a quarrel about a fence."
  )
}

test "never meeting is kept by an earlier branch, and isn't an event that the two agree on" {
  var session = Session.new(8)
  _ = session.answer("decree A1952.4 2")
  report = session.says("decree B1951.4 1")
  expect report.contains("agree on 47 events and differ on 2.")
  expect report.contains("had changed: 47 events, including")
  expect session.says("find Slava Juric Heikki") == "C1952.5 By decree: {strangers}"
}

test "never meeting lapses if the two couldn't have met in its year" {
  var session = Session.new(8)
  _ = session.answer("decree A1967.2 2")
  expect session.says("decree B1966?35").contains(
    "agree on 5 events and differ on 4. A decree for 1967 lapses in C: \"Zora Vukovich and Matthew Polglase never meet.\" C1966.1 Zora Vukovich had left town in C, but was living in town in B."
  )
  expect session.says("find Zora Vukovich")
    .ends_with("C1966.1 By decree: Zora Vukovich leaves for Butte.")
  expect session.says("why B1967.2")
    .contains("The occasion never came in C: Zora Vukovich had left town in C, but")
}

test "two who have met in the other version aren't said to never meet there too" {
  var session = Session.new(8)
  _ = session.answer("decree A1952.4 1")
  _ = session.answer("decree B1953.4 2")
  expect session.says("why C1953.4 A")
    == "C1953.4 By decree: {strangers} The occasion never came in A: Slava Juric and Heikki Kangas had never met in C, but had met in A. This is how that came about: A1952.4 {fence} C1952.4 By decree: {miss}"
}

test "two people may meet later once a decree that they never meet has lapsed" {
  var session = Session.new(8)
  _ = session.answer("decree A1944.10 2")
  expect session.says("decree B1944?159").contains("A decree for 1944 lapses in C:")
  expect session.says("why C1960.5").ends_with(
    "B1944.10 By decree: Lucia Bruno and Felipe Pacheco never meet. [B only] | So in 1960, Lucia Bruno and Felipe Pacheco were not kept apart for good in C, but were kept apart for good in B. C1960.5 Lucia Bruno meets Felipe Pacheco in a quarrel about a fence. [C only]"
  )
}

test "a later decree about their meeting lapses while they're kept apart" {
  var session = Session.new(8)
  _ = session.answer("decree A1952.4 1")
  _ = session.answer("decree B1953.4 {each(1, 2)}")
  expect session.says("decree C1952.4 2").contains(
    "\" D1952.4 Slava Juric and Heikki Kangas were kept apart for good in D, but were not kept apart for good in C."
  )
  expect session.says("find Slava Juric Heikki") == "D1952.4 By decree: {strangers}"
}

test "set against a miss, never meeting only matters if they'd have met later" {
  var session = Session.new(8)
  _ = session.answer("decree A1952.4 1")
  parting = "B1952.4 By decree: {miss} C1952.4 By decree: {strangers}"
  expect session.says("decree B1952.4 2").contains(
    "{parting} Nothing differs until that moment in 1952. From there on, the two agree on 40 events and differ on 3."
  )
  expect citations_in(session.answer("differences")) == ["B1953.4", "B1955.3", "B1958.2"]
  expect session.says("why never meet") == "B and C differ here because you said so. {parting}"
  expect session.says("why B1953.4")
    .starts_with("B and C differ here because of a decree, 1 step back. {parting} |")

  _ = session.answer("decree A1967.2 1")
  expect session.says("decree D1967.2 2").contains("They are the same in every event.")
}

test "whatif lists neither never meeting nor a meeting that it has ruled out" {
  var session = Session.new(8)
  expect session.says("whatif never") == "A has no such possibility."
  expect session.says("whatif 1968 Polglase meets").starts_with(
    "A1968?117 Loveday Polglase meets Onni Aho in the line at the post office. [6%] A1968?118 "
  )
  _ = session.answer("decree A1952.4 2")
  expect session.says("whatif never") == "B has no such possibility."
  expect session.says("whatif 1953-1969 Slava meets Heikki")
    == "B has no such possibility then. The nearest is in 1952."
}

// Returns the citations that label an answer's entries.
fn citations_in(answer: Str) -> List<Text> {
  answer.lines().filter_map(line => {
    label = line.cut(' ').0
    is_citation = label.size > 6 and label[0] is 'A'..='Z' and label[1] == '1' and label[5] == '.'
    if is_citation { "{label}" } else { none }
  })
}

fn expect_tidy(answer: Str) {
  expect answer.is_empty() or answer.ends_with("\n\n")
  expect answer.lines().all(line => line.size <= 80 and not line.ends_with(" "))
}

fn expect_answerable_report(seed: u64, picks: [(u8, EventPick); 2]) {
  var session = Session.new(seed), report = ""
  for (parent, pick) in picks {
    version = copy session.shelf.versions[Int(parent) % session.shelf.versions.size]
    (question, choice) = decree_for(version.history, pick)
    number =
      (version.history.alternatives(question).find(choice) else panic("it's one of them")) + 1
    report = session.answer("decree {version.cite(question)} {number}")
  }

  expect_tidy(report)
  expect report.starts_with("The historian compares C with")
  for citation in Set.of(citations_in(report)) {
    answer = session.answer("why {citation}")
    expect_tidy(answer)
    expect answer.contains(citation)
    expect answer.contains("By decree:")
      or answer.words().list().join(" ").ends_with("Nothing that bore on it was different.")
  }

  cast = session.shelf.versions[2].history.chronicle.cast()
  person = cast[luck.pick(seed, cast.size)]
  expect session.answer("person {person} {person.born}").starts_with("{person}, born {person.born}")
}

test "whatever is decreed, everything that the report cites can be asked about" (
  seed: u64,
  picks: [(u8, EventPick); 2],
) {
  set_time_limit(240s)
  expect_answerable_report(seed, picks)
}

test "decreeing what whatif names makes that very thing happen, after the same past" (
  seed: u64,
  pick: PossibilityPick,
) {
  set_time_limit(240s)
  var session = Session.new(seed)
  original = copy session.shelf.versions[0].history
  wish = possibility_for(original, pick)
  words = versions.wording(wish.question, :outcome(wish.outcome))
  listed = session.answer("whatif {wish.question.year} {words}")
  expect_tidy(listed)

  (name, some(rest)) = listed.words().list().join(" ").cut(' ') else panic("it's listed")
  told = rest.cut_text(" [").0
  expect_tidy(session.answer("decree {name}"))

  events = session.shelf.versions[1].history.chronicle.events
  at = events.find_where(event => session.shelf.versions[1].history.is_decreed(event.question))
    else panic("the decree is an event")
  expect events[at].text == told and events[at].question.year == wish.question.year
  expect not original.chronicle.events.has(events[at])
  expect events[..at]
    == original.chronicle.events.filter(event => event.question.turn() < events[at].question.turn())
}

test "a report can be asked about when a mayor is elected sooner in one version, and then in both" {
  expect_answerable_report(10, [
    (0, EventPick { event: 0, choice: 0 }),
    (0, EventPick { event: 7, choice: 0 }),
  ])
}

test "why shows a shared event under each version's citation" {
  var session = Session.new(8)
  _ = session.answer("decree A1878.1 1")
  expect citations_in(session.answer("why A1878.3")).first_items(2) == ["A1878.3", "B1878.2"]
}

table Word | text: Str {
  first    | "A"
  second   | "b"
  unknown  | "Q"
  decreed  | "B1878.1"
  replaced | "a1878.1"
  bare     | "1900.2"
  far      | "1969.999"
  possible | "b1900?20"
  query    | "1900?"
  dot      | "1."
  one      | "1"
  years    | "1900-1901"
  name     | "Rodda"
  accented | "é1900.é"
}

test "any line gets an answer in whole lines" (lines: [(Verb, List<Word>); 8], noise: Text) {
  set_time_limit(120s)
  var session = Session.new(8)
  _ = session.answer("decree A1878.1 1")
  for (verb, words) in lines {
    expect_tidy(
      session.answer("{verb.name} {words.first_items(3).map(word => word.text).join(" ")}")
    )
    expect_tidy(session.answer("{verb.name} {noise}"))
  }
}
