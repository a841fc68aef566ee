import ./fake_kernel { stat_of, supervisor_pid }
import ./units { ProcessId }

test "each request counts once, whether it was sent to the supervisor, its front or both" (
  sent: List<(Route, Bool)>,
) {
  var inbox = Inbox(patience: 2), count = 0
  for (route, is_to_both) in sent {
    if inbox.is_new(:term, route) { count += 1 }
    for _ in 0..2 { inbox.advance() }
    other: Route = if route is :direct { :through_front } else { :direct }
    if is_to_both and inbox.is_new(:term, other) { count += 1 }
    inbox.advance()
  }

  expect count == sent.size
}

test "a twin only hides one request, of its own kind" {
  var inbox = Inbox(patience: 2)
  expect inbox.is_new(:int, :direct) and inbox.is_new(:int, :direct)
  expect inbox.is_new(:term, :through_front)
  expect not inbox.is_new(:int, :through_front) and not inbox.is_new(:int, :through_front)
  expect inbox.is_new(:int, :through_front)
}

test "only a repeated Ctrl-C kills, and only what the first process left behind" {
  var relay = Relay(stat_of(supervisor_pid, parent: 1), 100ms, patience: 10)
  expect relay.answer(:int, has_first_ended: true) == :int
  expect relay.answer(:int, has_first_ended: false) == :int
  expect relay.answer(:term, has_first_ended: true) == :term
  expect relay.answer(:int, has_first_ended: true) == :kill
}

test "a request is only left out for those that the terminal has sent it to" {
  id = ProcessId { pid: 5, start_time: 0 }
  in_foreground = Stat { id, name: "a", parent: 1, group: 5, foreground_group: 5 }
  in_background = Stat { ..in_foreground, foreground_group: 4 }
  other_group = Stat { ..in_foreground, group: 6 }

  var lately = Foreground(in_foreground, 100ms)
  for _ in 0..=2 {
    left_out = requests.filter(kind => lately.has_reached(in_background, kind, in_background))
    expect left_out == [:int, :quit]
    expect not requests.any(kind => lately.has_reached(other_group, kind, in_background))
    lately.advance()
    lately.note(in_background)
  }

  for foreground in [lately, Foreground(in_background, 100ms)] {
    expect not requests.any(kind => foreground.has_reached(in_background, kind, in_background))
  }
}
