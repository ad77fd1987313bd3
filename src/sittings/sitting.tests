// The tests in this folder type lines as a reader would, and quote the answers that they get in a
// few towns. These are their helpers. What holds in every town is tested in src/session.tests.
import ../historian/checker { is_citation }
import ../session { Session }

pub type Sitting { session: Session }

pub fn Sitting.new(seed: u64) -> Sitting { Sitting { session: Session.new(seed) } }

pub fn Sitting.opening(self) -> Text { @session.opening() }

pub fn Sitting.answer(edit self, line: Str) -> Text { @session.answer(line) }

// Returns the answer as one line, so that a quotation needn't know where its lines break.
pub fn Sitting.says(edit self, line: Str) -> Text { unwrapped(@answer(line)) }

pub fn unwrapped(answer: Str) -> Text { answer.words().list().join(" ") }

// Returns the citations that label an answer's entries.
pub fn citations_in(answer: Str) -> List<Text> {
  answer.lines().map(line => "{line.cut(' ').0}").filter(label => is_citation(label))
}

// Returns a sitting that's reading C, where B and C each made one small change to A.
pub fn three_versions() -> Sitting {
  var sitting = Sitting.new(8)
  _ = sitting.answer("decree A1876.4 1")
  _ = sitting.answer("decree A1968.1 1")
  sitting
}
