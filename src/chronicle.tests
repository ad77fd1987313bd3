import ./people { Year }
import ./questions { end_of_century, start_of }

fn assay(year: Year, take effects: List<Fact>) -> Event {
  question = Question { year, matter: :assay }
  Event { question, outcome: 0, text: "", effects, prominence: :headline }
}

test "a fact holds from just after its event until another replaces it" {
  var chronicle = Chronicle.new()
  boom = assay(1880, [:mine(:booming)])
  chronicle.record(boom)
  chronicle.record(assay(1890, [:mine(:closed)]))

  expect chronicle.holds(:mine(:working), boom.question.turn())
  expect chronicle.holds(:mine(:booming), start_of(1881))
  expect chronicle.state(:mine(:thin), end_of_century) == :mine(:closed)
  expect chronicle.setting(:mine(:thin), start_of(1890))?.question == boom.question
  expect chronicle.setting(:price(:low), end_of_century) is none
  expect chronicle.until(start_of(1890)).events == [boom]
}

test "looking a fact up agrees with reading every event" (
  yearly_effects: [List<Fact>; 6],
  subject: Fact,
  years: u8,
) {
  var chronicle = Chronicle.new(), expected = subject.blank()
  year = 1870 + Int(years % 7)
  for at, effects in yearly_effects {
    chronicle.record(assay(1870 + at, effects))
    for fact in effects {
      if 1870 + at < year and fact.blank() == subject.blank() { expected = fact }
    }
  }

  expect chronicle.state(subject, start_of(year)) == expected
  expect chronicle.until(start_of(year)).state(subject, end_of_century) == expected
}
