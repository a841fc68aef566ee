// Judges a process that uses these amounts, of which the first `with_time` come before time is up.
fn verdicts(amounts: [Millis], with_time: Int = 0) -> List<Verdict> {
  var watch = Watch(), found = List<Verdict>()
  for at, used in amounts {
    seen = Observation { has_time: at < with_time, used, is_running: false }
    found.push(watch.judge(seen, grace: 2))
  }

  found
}

test "a busy process is warned once, and killed if it carries on" {
  expect verdicts([100, 100, 100, 100], with_time: 1) == [:leave, :warn, :leave, :kill]
}

test "a script that wakes to start the saver is spared, however busy it once was" {
  expect verdicts([500, 0, 0, 20, 0], with_time: 2).all(verdict => verdict is :leave)
}

test "a process that heeds the warning and only waits isn't killed" {
  expect verdicts([100, 10, 0, 0, 10]) == [:warn, :leave, :leave, :leave, :leave]
}

test "a trickle adds up" {
  expect verdicts([10, 0, 10, 0, 10]) == [:leave, :leave, :leave, :leave, :warn]
}

test "a worker that's queuing for a processor is warned with the rest" {
  var watch = Watch()
  _ = watch.judge(Observation { has_time: true, used: 50, is_running: true }, grace: 2)
  expect watch.judge(Observation { has_time: false, used: 0, is_running: true }, grace: 2) == :warn
}

test "a script isn't stopped for reaping a crowd of workers" {
  var watch = Watch()
  waiting = Observation { has_time: true, used: 0, is_running: false, children: 2000 }
  reaping = Observation { has_time: false, used: 100, is_running: true }
  expect [waiting, reaping].all(seen => watch.judge(seen, grace: 2) is :leave)
}
