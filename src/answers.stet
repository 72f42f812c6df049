// An answer as its family and the editors are shown it.
import ../share/finding { Finding }
import ../share/request { Hope, Match }
import ./account
import ./state { Answer, State }

pub data ShownAnswer { finding: Finding, named: Match?, message: Text, editor: Text, at: Moment }

pub fn shown(db: State, answer: Answer, hope: Hope) -> ShownAnswer {
  claim if answer.named is not none { result.named == answer.named }

  ShownAnswer {
    finding: answer.finding,
    named: named(answer, hope),
    message: answer.message,
    editor: account.name_of(db, answer.editor_id),
    at: answer.at,
  }
}

// An earlier release's "Confirmed" could only be for its inquiry's one spelling and exact year.
fn named(answer: Answer, hope: Hope) -> Match? {
  is_earlier = answer.finding is :confirmed and answer.named is none
  if is_earlier { Match { surname: hope.surname, year: hope.year } } else { answer.named }
}
