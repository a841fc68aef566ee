// What the job is sent when the supervisor is asked to stop. The supervisor itself carries on until
// the job has gone, so that the budget still holds and there's a statement.
import unix { SignalKind }
import ./proc { Stat }

pub const requests: List<SignalKind> = [:int, :quit, :term, :hup]

pub type Relay { was_interrupted: Bool = false }

pub fn Relay.new() -> Relay { Relay {} }

// Returns the signal to pass on. A script's background workers ignore Ctrl-C, so if they're all
// that's left, pressing it again kills them.
pub fn Relay.answer(edit self, received: SignalKind, has_first_ended: Bool) -> SignalKind {
  if received is not :int { return received }
  is_repeat = replace(edit @was_interrupted, true)
  if is_repeat and has_first_ended { :kill } else { :int }
}

// The terminal sends Ctrl-C to its whole foreground group, and a second one would cut a cleanup
// short.
pub fn has_had_it(member: Stat, kind: SignalKind, supervisor: Stat) -> Bool {
  is_in_foreground = supervisor.group == supervisor.foreground_group
  kind is :int | :quit and is_in_foreground and member.group == supervisor.group
}

test "only a repeated Ctrl-C kills, and only what the first process left behind" {
  var relay = Relay()
  expect relay.answer(:int, has_first_ended: true) == :int
  expect relay.answer(:int, has_first_ended: false) == :int
  expect relay.answer(:term, has_first_ended: true) == :term
  expect relay.answer(:int, has_first_ended: true) == :kill
}
