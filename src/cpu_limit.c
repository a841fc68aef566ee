// The C side of cpu_limit.stet.
// cc:
#include "stet.h"
#include <errno.h>
#include <sys/resource.h>
#include <time.h>

// A process that has gone gives ESRCH from prlimit, and EINVAL from its clock.
static StetOutcome refuse(void) {
  return fail_with_Refusal(errno == ESRCH || errno == EINVAL ? Refusal_gone : Refusal_denied);
}

// The kernel's MAKE_PROCESS_CPUCLOCK(pid, CPUCLOCK_PROF), which is the clock that RLIMIT_CPU goes
// by. clock_getcpuclockid(3) gives a different one.
static clockid_t limit_clock(int64_t pid) { return (clockid_t)(~(uint32_t)pid << 3); }

static StetOutcome cpu_limit_get(int64_t pid, StetOutcome ok(Reading result)) {
  struct rlimit limit;
  struct timespec used;
  if (prlimit(pid, RLIMIT_CPU, NULL, &limit) != 0) return refuse();
  if (clock_gettime(limit_clock(pid), &used) != 0) return refuse();

  return ok((Reading){
      .used_ms = used.tv_sec * 1000 + used.tv_nsec / 1000000,
      .soft_seconds = {.is_some = limit.rlim_cur <= INT64_MAX, .value = (int64_t)limit.rlim_cur},
  });
}

static StetOutcome cpu_limit_set_soft(int64_t pid, int64_t seconds, StetOutcome ok(void)) {
  struct rlimit limit;
  if (prlimit(pid, RLIMIT_CPU, NULL, &limit) != 0) return refuse();
  limit.rlim_cur = (rlim_t)seconds < limit.rlim_max ? (rlim_t)seconds : limit.rlim_max;
  if (prlimit(pid, RLIMIT_CPU, &limit, NULL) != 0) return refuse();
  return ok();
}
