// Stops a save once if what it rests on has changed since its form opened.
//
// `calls.deciding_on` isn't enough, since it takes whatever comes with the reply to any mutation
// for the person's own change. Signing in again is a mutation, and so is saving a cemetery's note.
import calls { Seen }

// These are what the server's `Seen.check_unchanged` fails with.
const changed_elsewhere = "changed_elsewhere"
const reason = "That didn't go through, because this has changed since you saw it. Please check it and try again."

pub helper resting_on<T: Owned + Copy + Equal>(shown: T) {
  // What the form opened with, or what the person has since saved or been told to check.
  var known = shown

  // The server can't tell if something else was shown in between.
  var has_changed = false
  var was_stopped = false

  task notice_change {
    restart on shown

    if shown != @known { @has_changed = true }
  }

  // This is a task because a handler keeps the `shown` that it began with, and a refusal may bring
  // a newer one.
  task catch_up {
    run while @was_stopped

    start_from(shown)
  }

  // A save that changes what the form rests on passes the result here.
  pub fn start_from(current: T) {
    @known = current
    @has_changed = false
    @was_stopped = false
  }

  // `send` gives the Seen to a mutation that checks it.
  pub fn save(send: fn(Seen<T>) fails calls.CallError) {
    {
      if @has_changed { fail calls.invalid(reason).with_code(changed_elsewhere) }

      // allow(unchecked-edit): no refresh changes `known`, unless the person has been stopped.
      await send(Seen.of(@known))
    } catch e {
      if e.code == changed_elsewhere { @was_stopped = true }
      fail e
    }
  }
}
