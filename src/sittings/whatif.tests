// The possibilities that `whatif` lists.
import ./sitting { Sitting }

test "whatif shows twelve, by prominence, then by chance, then in order" {
  var sitting = Sitting.new(8)
  expect sitting.answer("whatif 1922").trim() == """
    A1922?1   Fire breaks out in a bakery and sweeps through the town. [7%]
    A1922?99  The school closes its doors. [5%]
    A1922?5   Miguel Pacheco leads the miners out on strike. The company breaks it,
              and blacklists him. [3%]
    A1922?6   Miguel Ybarra leads the miners out on strike, and wins better pay and
              sound timbering. [2%]
    A1922?2   Typhoid goes from house to house. [2%]
    A1922?4   Miguel Pacheco leads the miners out on strike, and wins better pay and
              sound timbering. [under 1%]
    A1922?100 The firehouse sells its engine. [only by decree]
    A1922?101 The last train leaves on the railroad. [only by decree]
    A1922?102 The hospital closes. [only by decree]
    A1922?103 The opera house goes dark. [only by decree]
    A1922?104 Chiara Massoglia pays for a union hall. [only by decree]
    A1922?105 Miguel Pacheco raises a subscription for a union hall.
              [only by decree]
    And 179 more. Narrow them by years or words.
    For the first of those, type: decree A1922?1
    """

  expect sitting.answer("whatif").trim() == """
    A1896?2   The mine cuts a rich new vein, and the company takes on every man it
              can find. [52%]
    A1878?3   The mine sinks a new level, and finds steady ore. [48%]
    A1905?4   The mine sinks a new level, and finds steady ore. [44%]
    A1923?3   The mine's ore runs thin, and the night shift is let go. [43%]
    A1932?3   The mine sinks a new level, and finds steady ore. [38%]
    A1878?6   The fire takes the school. [38%]
    A1938?12  The fire takes the hospital. [38%]
    A1938?13  The fire takes the opera house. [38%]
    A1938?14  The fire takes the union hall. [38%]
    A1914?3   The mine sinks a new level, and finds steady ore. [34%]
    A1887?3   The mine's ore runs thin, and the night shift is let go. [32%]
    A1941?4   The mine's ore runs thin, and the night shift is let go. [32%]
    And 20,890 more. Narrow them by years or words.
    For the first of those, type: decree A1896?2
    """
}

test "whatif looks for all of its words, and no search changes a number" {
  var sitting = Sitting.new(8)
  expect sitting.answer("whatif 1922 Miguel Ybarra").trim() == """
    A1922?6   Miguel Ybarra leads the miners out on strike, and wins better pay and
              sound timbering. [2%]
    A1922?164 Miguel Ybarra makes a fortune lending money. [under 1%]
    A1922?79  Miguel Ybarra leaves for Chicago. [11%]
    A1922?143 Miguel Ybarra opens a shop on Main Street. [8%]
    A1922?144 Miguel Ybarra takes up a farm in the valley. [4%]
    A1922?27  Miguel Ybarra dies of an illness, aged 43. [under 1%]
    A1922?165 Miguel Ybarra falls into poverty. [only by decree]
    For the first of those, type: decree A1922?6
    """

  expect sitting.answer("whatif 1920-1922 ybarra LEAVES").trim() == """
    A1922?79  Miguel Ybarra leaves for Chicago. [11%]
    A1920?125 Miguel Ybarra leaves for the Klondike. [only by decree]
    A1921?81  Miguel Ybarra leaves for Detroit. [only by decree]
    For the first of those, type: decree A1922?79
    """

  expect sitting.answer("whatif all mine fails").trim() == """
    A1932?1   The mine fails. The pumps are drawn and the shafts left to flood.
              [12%]
    A1923?1   The mine fails. The pumps are drawn and the shafts left to flood. [8%]
    A1905?2   The mine fails. The pumps are drawn and the shafts left to flood. [7%]
    A1914?1   The mine fails. The pumps are drawn and the shafts left to flood. [4%]
    A1878?1   The mine fails. The pumps are drawn and the shafts left to flood.
              [only by decree]
    A1887?1   The mine fails. The pumps are drawn and the shafts left to flood.
              [only by decree]
    A1896?1   The mine fails. The pumps are drawn and the shafts left to flood.
              [only by decree]
    For the first of those, type: decree A1932?1
    """
}

test "whatif says when nothing matches, and where the nearest match is" {
  var sitting = Sitting.new(8)
  for (search, year) in [
    ("1900 mine fails", 1896),
    ("1966 elected", 1964),
    ("1950-1960 Miguel Ybarra", 1941),
    ("1897-1904 mine fails", 1896),
    ("1901 mine fails", 1905),
  ] {
    expect sitting.says("whatif {search}")
      == "A has no such possibility then. The nearest is in {year}."
  }

  for search in [
    "xylophone",
    "1922 timbers groan",
    "1922 Ybarra cave-in",
    "only by decree",
    "1922 7%",
  ] {
    expect sitting.says("whatif {search}") == "A has no such possibility."
  }
}

test "whatif refuses years as read does" {
  var sitting = Sitting.new(8)
  expect sitting.says("whatif 1890-1880 fire") == "Put the earlier year first, as in 1880-1890."
  for years in ["1970", "1900-", "400-foot"] {
    expect sitting.says("whatif {years}") == "The chronicle's years run from 1870 to 1969."
  }
}

test "once an election is won, those who would have stood later have no possibility" {
  var sitting = Sitting.new(8)
  expect sitting.answer("whatif 1964 mayor").trim() == """
    A1964?62  Digory Polglase is elected mayor as a reformer. [14%]
    A1964?64  Heikki Kangas is elected mayor as a reformer. [8%]
    A1964?65  Domenica Massoglia is elected mayor as a reformer. [8%]
    A1964?66  Sulo Kangas is elected mayor as a reformer. [8%]
    A1964?59  Felipe Pacheco is elected mayor as a reformer. [under 1%]
    A1964?60  Lucia Bruno is elected mayor as a reformer. [under 1%]
    A1964?61  Zora Maric is elected mayor as a reformer. [under 1%]
    A1964?63  Una Lynch is elected mayor as a reformer. [under 1%]
    For the first of those, type: decree A1964?62
    """
}

test "those who would have stood later have a possibility once the winner loses" {
  var sitting = Sitting.new(8)
  expect sitting.says("whatif 1964 Ochoa elected").starts_with("A has no such possibility")
  _ = sitting.answer("decree A1964.1 1")
  expect sitting.says("whatif 1964 Ochoa elected").starts_with("B1964?")
}

test "what has good odds is only by decree if something certain is tried first" {
  var sitting = Sitting.new(1)
  expect sitting.answer("whatif 1906 Jelena Juric").trim() == """
    A1906?103 Jelena Juric dies of an illness, aged 5. [under 1%]
    For the first of those, type: decree A1906?103
    """

  expect sitting.answer("whatif 1909 taken away").trim() == """
    A1909?173 Jelena Juric is taken away by her father, Petar Juric.
              [only by decree]
    A1909?174 Milka Juric is taken away by her father, Petar Juric. [only by decree]
    For the first of those, type: decree A1909?173
    """
}

test "equal chances are listed in order of number" {
  var sitting = Sitting.new(1)
  expect sitting.answer("whatif 1918 fever").trim() == """
    A1918?37  Paolo Bertoglio dies of the fever, aged 76. [13%]
    A1918?42  Emma Bolitho dies of the fever, aged 73. [13%]
    A1918?45  Consuelo Robles dies of the fever, aged 69. [13%]
    A1918?48  Sanna Peltola dies of the fever, aged 68. [13%]
    A1918?65  Kerra Rodda dies of the fever, aged 64. [13%]
    A1918?68  Emma Tregear dies of the fever, aged 64. [13%]
    A1918?71  Dermot Lowney dies of the fever, aged 62. [13%]
    A1918?74  Battista Actis dies of the fever, aged 59. [13%]
    A1918?88  Carlo Rossi dies of the fever, aged 52. [13%]
    A1918?98  Mary Pascoe dies of the fever, aged 51. [13%]
    A1918?139 Selina Trevena dies of the fever, aged 43. [13%]
    A1918?142 Luz Amado dies of the fever, aged 43. [13%]
    And 62 more. Narrow them by years or words.
    For the first of those, type: decree A1918?37
    """
}
