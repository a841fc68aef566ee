// The C side of job_clock.stet.
// cc:
#include "stet.h"
#include <linux/perf_event.h>
#include <sys/syscall.h>
#include <unistd.h>

static int counter = -1;

// Each child of this thread inherits a copy, which starts when it calls exec. So the supervisor's
// own time is left out. Excluding the kernel is what lets any user open it, but this event counts
// system time all the same.
static void job_clock_start(void) {
  struct perf_event_attr event = {
      .size = sizeof event,
      .type = PERF_TYPE_SOFTWARE,
      .config = PERF_COUNT_SW_TASK_CLOCK,
      .inherit = 1,
      .disabled = 1,
      .enable_on_exec = 1,
      .exclude_kernel = 1,
      .exclude_hv = 1,
  };
  int earlier = counter;
  counter = syscall(SYS_perf_event_open, &event, 0, -1, -1, PERF_FLAG_FD_CLOEXEC);
  if (earlier >= 0) close(earlier);
}

static IntOrNone job_clock_read(void) {
  uint64_t nanoseconds = 0;
  bool is_read = counter >= 0 && read(counter, &nanoseconds, sizeof nanoseconds) > 0;
  return (IntOrNone){.is_some = is_read, .value = nanoseconds / 1000000};
}
