// The historian's report, which answers `decree` and `compare`.
import ./sitting { Sitting }

test "a decree is answered with the historian's report" {
  var sitting = Sitting.new(8)
  report = sitting.answer("decree A1878.1 1")
  expect report.starts_with(sitting.answer("compare").trim())
  told = sitting.says("compare A B")
  expect told.contains("Nothing differs until that moment in 1878.")
  expect told.contains("The town lacked a firehouse in B, but had a firehouse in A.")
  expect told.contains("Why B ends without the firehouse")
  expect told.contains("Why Jalmari Koski, a stranger to A, became mayor")
  expect told.contains("In B: Never born: Jelena Matich and Ilmari Maki never meet.")
  expect sitting.says("compare A") == told
  expect sitting.says("compare B A").starts_with("The historian compares A with B")
  expect sitting.says("compare B") == "It takes two different versions to compare."
}

test "the report tells of a decree that has lapsed" {
  var sitting = Sitting.new(8)
  _ = sitting.answer("decree A1887.1 2")
  told = sitting.says("decree B1878.1 1")
  expect told.contains("A decree for 1887 lapses in C: \"The mine cuts a rich new vein")
  expect told.contains("can find.\" C1878.1 The mine was closed in C, but was booming in B.")
}

test "a lapsed decree cites the event since which its obstacle has differed" {
  var sitting = Sitting.new(8)
  _ = sitting.answer("decree A1941.21 1")
  told = sitting.says("decree B1935.10 1")
  expect told.contains(
    "by a minute.\" C1940.11 Annie Pascoe was married to Niilo Maki in C, but was unattached in B."
  )
  expect told.contains("Of the 154 people who are in both, 12 lived differently.")
  expect sitting.says("read 1940").contains("C1940.11 Annie Pascoe meets Niilo Maki")
}

test "two versions that came out the same are said to be" {
  var sitting = Sitting.new(8)
  _ = sitting.answer("decree A1870.1 1")
  _ = sitting.answer("decree B1870.1 1")
  expect sitting.says("compare A C").contains("They are the same in every event.")
}

test "the report tells what happened anyway, and why agrees with it" {
  var sitting = Sitting.new(8)
  told = sitting.says("decree A1878.1 1")
  expect told.contains("Against longer odds in B: B1878.2 Fire breaks out in the lumber yard")
  expect sitting.says("why B1878.2")
    .contains("It goes the same way in A and B, although the mine was closed in B")
  expect told.contains("Sooner or later: A1941.1 The mine fails.")
  expect told.contains("B1942.1 The young men are called to the war")
  expect sitting.says("why B1942.1").ends_with("Nothing that bore on it was different.")
}

test "a school that vanishes is traced to its closing" {
  var sitting = Sitting.new(3)
  (_, some(thread)) = sitting.says("decree A1878.1 1").cut_text("Why B ends without the school")
    else panic("the report has this thread")
  expect thread.cut_text("Why ").0.ends_with("B1887.4 The school closes its doors. [B only] ")
}
