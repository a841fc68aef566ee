// The C side of exact_time.stet.
// cc:
#include "stet.h"
#include <time.h>

static IntOrNone exact_time_used_by(int64_t pid) {
  clockid_t clock;
  struct timespec used = {0};
  bool is_read = clock_getcpuclockid(pid, &clock) == 0 && clock_gettime(clock, &used) == 0;
  return (IntOrNone){.is_some = is_read, .value = used.tv_sec * 1000000 + used.tv_nsec / 1000};
}
