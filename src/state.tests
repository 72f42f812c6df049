// These tests break each rule in `State.rules` on purpose. The mutations never do, so nothing else
// would notice if a rule were weakened or removed. The same works for a rule that you add.

import ./inquiries { asking_for }

fn request_by(family: Str, year: Int = 1912) -> Private<Asked> {
  Private(family, Asked { request: asking_for("Nowak", year), at: Moment.epoch() })
}

// Returns whether the rules let `user_id` make this edit, starting from a State in which Ann has
// asked about a grave.
fn is_allowed(user_id: Str, role: Int = 0, make_edit: fn(edit State)) -> Bool {
  var before = State {}
  before.requests.insert(1, request_by("ann"))
  var after = copy before, tx = saved_state.fake_tx(user_id, Moment.epoch(), role)
  make_edit(edit after)
  saved_state.run_rules(before, after, edit tx)
  tx.broken_rule is none  // It's an Error, whose text() is the rule's message, or else its name.
}

test "only an editor can set someone else's name" {
  expect is_allowed("ann", db => db.names.put("ann", "Ann"))
  expect not is_allowed("bo", db => db.names.put("ann", "Ann"))
  expect is_allowed("bo", Role.editor.rank, db => db.names.put("ann", "Ann"))
}

test "a request is saved in its family's name, and never changes" {
  expect is_allowed("bo", db => db.requests.put(2, request_by("bo")))
  expect not is_allowed("bo", db => db.requests.put(2, request_by("ann")))
  expect not is_allowed("ann", db => db.requests.put(1, request_by("ann", year: 1913)))
  expect not is_allowed("ann", db => db.requests.remove(1))
}
