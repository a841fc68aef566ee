import ./cpu_limit { Reading }
import ./fake_kernel { kernel_with_job }
import ./proc { Proc }

// Every process has used 4.5 seconds of a limit of 5.
type FakeLimits {}

FakeLimits is CpuLimit {
  fn get(self, _pid: Int) -> Reading fails Refusal { Reading { used_ms: 4500, soft_seconds: 5 } }
  fn set_soft(self, _pid: Int, _seconds: Int) fails Refusal {}
}

with Proc = kernel_with_job(), CpuLimit = FakeLimits {}

test "a limit is only set when it has to change" {
  allow(ProcessId { pid: 100, start_time: 0 }, 500)
  expect CpuLimit.set_soft never called
  allow(ProcessId { pid: 100, start_time: 0 }, 2000)
  expect CpuLimit.set_soft.calls[0].args.seconds == 7
}

test "a stranger that has taken a member's process ID isn't limited" {
  Proc.job[0].id.start_time = 60
  expect allow(ProcessId { pid: 100, start_time: 0 }, 2000) fails Refusal.gone
  expect CpuLimit.set_soft never called
}
