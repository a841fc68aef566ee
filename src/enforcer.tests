import unix { ProcessControl }
import ./cpu_limit { CpuLimit, Reading, Refusal }
import ./fake_kernel { kernel_with_job }
import ./proc { Proc }
import ./stopping { Verdict }

const ours = 100
const foreign = 101  // It belongs to another user.
const departed = 102

type FakeLimits {}

FakeLimits is CpuLimit {
  fn get(self, pid: Int) -> Reading fails Refusal {
    if pid == foreign { fail Refusal.denied }
    if pid == departed { fail Refusal.gone }
    Reading { used_ms: 0, soft_seconds: none }
  }

  fn set_soft(self, _pid: Int, _seconds: Int) fails Refusal {}
}

with Proc = kernel_with_job(), CpuLimit = FakeLimits {}

fn order_for(pid: Int, verdict: Verdict) -> Order {
  Order { id: ProcessId { pid, start_time: 0 }, name: "p{pid}", headroom: 2000, verdict }
}

test "a process that can't be limited is reported, and one that has gone isn't" {
  var enforcer = Enforcer()
  enforcer.carry_out([foreign, departed, ours].map(pid => order_for(pid, :leave)))
  expect enforcer.out_of_reach.values() == ["p101"] and enforcer.stopped.is_empty()
  expect CpuLimit.set_soft.calls.map(call => (call.args.pid, call.args.seconds)) == [(ours, 2)]
}

test "a process only counts as stopped if its signal was delivered" {
  ProcessControl.signal_exact.answer_next(:failed(:denied))
  ProcessControl.signal_exact.answer_next(:failed(:missing))
  ProcessControl.signal_exact.answer_next(:done)

  // The first can be limited, so only its signal shows that it's out of reach.
  var enforcer = Enforcer()
  verdict = each(Verdict.warn, :kill)
  enforcer.carry_out([103, departed, ours].map(pid => order_for(pid, verdict)))
  expect enforcer.out_of_reach.values() == ["p103"] and enforcer.stopped.values() == ["p100"]
}
