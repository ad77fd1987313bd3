// How `person` tells a life, and whom the report counts as having lived differently.
import ./sitting { Sitting }

test "a person's lives are grouped by version, with the reason that each parts from the last" {
  var sitting = Sitting.new(8)
  _ = sitting.answer("decree A1878.1 1")
  _ = sitting.answer("decree A1930.1 1")
  told = sitting.says("person john RODDA")
  expect told.contains(
    "In A and C: Came in 1874; a miner; married Josephine Quinn; died in 1878, aged 30."
  )
  expect told.contains(
    "In B: Came in 1874; a miner; married Josephine Quinn; a farmer; mayor in 1884;"
  )
  expect told.contains("This parts from A in 1878: A1878.1")
  expect told.contains("A1878.4 John Rodda dies in the cave-in, aged 30. [A only] And then, in B:")
  expect sitting.says("person Aino Maki")
    .contains("In B: Never born: Jelena Matich and Ilmari Maki never meet.")
}

test "someone who loses a post in one version didn't lead the same life in both" {
  var sitting = Sitting.new(8)
  _ = sitting.answer("decree A1923.1 1")
  told = sitting.says("person Maeve Harrington")
  expect told.contains("In A: Came in 1878;") and told.contains("In B: Came in 1878;")
  expect told.contains("This parts from A in 1928:")
  expect told.contains(
    "B1928.5 Without the hospital, there is no more work for Maeve Harrington as doctor. [B only]"
  )
}

test "someone who only loses a post is counted among those who lived differently" {
  var sitting = Sitting.new(8)
  report = sitting.says("decree A1878.1 1")
  expect sitting.says("person Ellen Crowley").contains("no more work for Ellen Crowley")
  expect report.contains("Of the 69 people who are in both, 59 lived differently.")
}

test "saving a mayor makes a difference to her" {
  var sitting = Sitting.new(8)
  report = sitting.says("decree A1964.1 1")
  told = sitting.says("person Juana Pacheco")
  rise = "Born in 1887; a shopkeeper; grew rich; founded the school; knew poverty; mayor in 1948"
  defeat = "A1964.1 Matthew Polglase is elected mayor as a reformer."
  expect told.contains("In A: {rise}; voted out in 1964; died in 1969, aged 82.")
  expect told.contains("boards up her shop. {defeat} A1969.1 Juana Pacheco dies")
  expect told.contains("In B: {rise}; died in 1969, aged 82. This parts from A in 1964: {defeat}")
  expect report.contains("Of the 156 people who are in both, 2 lived differently.")
  expect report.contains("B1964.1 Juana Pacheco, whose two lives part in 1964.")
}

test "a mayor is voted out each time that it happens, but not after dying in office" {
  var sitting = Sitting.new(8)
  expect sitting.says("person Miguel Ybarra")
    .contains("mayor in 1932; voted out in 1936; mayor in 1940; died in 1942, aged 63.")
  for name in ["Miguel Ybarra", "Abigail Shea", "Marcos Ochoa"] {
    expect sitting.answer("person {name}").trim().lines().last() is some(last)
      and last.contains("{name} dies")
  }

  expect sitting.says("decree A1932.5 2")
    .contains("mayor in 1932; voted out in 1936; knew poverty; mayor in 1948; voted out in 1964;")
}

test "losing to another ticket, or to someone else, is a different life" {
  var sitting = Sitting.new(8)
  (number, count, defeat) = each(
    (1, 4, "B1932.5 By decree: Miguel Ybarra is elected mayor as a reformer."),
    (2, 5, "And then, in B: B1932.6 Juana Pacheco is elected mayor as a reformer."),
  )
  expect sitting.says("decree A1932.5 {number}").contains("in both, {count} lived differently.")
  told = sitting.says("person Dolores Ochoa")
  expect told.count("knew poverty; voted out in 1932; 4 children;") == 2
  expect told.contains("This parts from A in 1932: A1932.5") and told.contains(defeat)
}

test "a teacher who keeps his school has another life" {
  var sitting = Sitting.new(8)
  expect sitting.says("decree A1946.3 1")
    .contains("156 people who are in both, 9 lived differently.")
  expect sitting.says("person Heikki Kangas").contains(
    "In B: Born in 1922; a teacher; married Domenica Massoglia; 2 children; still there in 1969. This parts from A in 1946:"
  )
}

test "someone who is only in a branch can be asked about from anywhere" {
  var sitting = Sitting.new(8)
  expect sitting.says("person Joel Rodda") == "Nobody of that name appears in any version."
  _ = sitting.answer("decree A1878.1 1")
  _ = sitting.answer("switch A")
  told = sitting.says("person Joel Rodda")
  expect told.contains(
    "In A: Never born: Josephine Quinn and John Rodda meet, but are not together in 1884."
  )
  expect told.contains("In B: Born in 1884;")
}

test "parents who are still courting aren't said to be apart" {
  var sitting = Sitting.new(3)
  _ = sitting.answer("decree A1941.1 1")
  expect sitting.says("read 1943").contains("Livia Actis marries Otto Lehto.")
  told = sitting.says("person Antti Lehto 1943")
  expect told.contains("In A: Born in 1943; died in 1950, aged 7.")
  expect told.ends_with(
    "was courting Otto Lehto in B, but was married to Otto Lehto in A. A1943.2 Antti Lehto is born to Livia Actis and Otto Lehto. [A only]"
  )
  expect told.contains(
    "In B: Never born: Livia Actis and Otto Lehto meet, but have not married by the start of 1943."
  )
}

test "a mother's death isn't told as a childless year" {
  var sitting = Sitting.new(8)
  _ = sitting.answer("decree A1879.3 1")
  lead = "Never born: Ersilia Costa and Marcos Ochoa"
  parted = "In C: {lead} meet, but are not together in 1879."
  expect sitting.says("decree A1877?29").contains(parted)

  told = sitting.says("person Dolores Ochoa 1879")
  expect told.contains("In B: {lead} marry, but have no child in 1879. This parts from A in 1879:")
  expect told.ends_with(
    "{parted} This parts from A in 1879: C1877.1 By decree: Ersilia Costa dies of an illness, aged 35. [C only] | So in 1879, Ersilia Costa was dead in C, but was living in town in A. A1879.3 Dolores Ochoa is born to Ersilia Costa and Marcos Ochoa. [A only]"
  )
}

test "namesakes are told apart by their years of birth" {
  var sitting = Sitting.new(8)
  _ = sitting.answer("decree A1878.1 1")
  expect sitting.says("person Dolores Ochoa")
    .ends_with("shared. Dolores Ochoa 1879 Dolores Ochoa 1945")
  expect sitting.says("person Dolores Ochoa 1945").starts_with("Dolores Ochoa, born 1945")
}
