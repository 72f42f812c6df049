// An answer as its family and the editors are shown it.
import ../share/finding { Finding }
import ./account
import ./state { Answer, State }

pub data ShownAnswer { finding: Finding, message: Text, editor: Text, at: Moment }

pub fn shown(db: State, answer: Answer) -> ShownAnswer {
  ShownAnswer {
    finding: answer.finding,
    message: answer.message,
    editor: account.name_of(db, answer.editor_id),
    at: answer.at,
  }
}
