// The C side of request_pipe.stet.
// cc:
#include "stet.h"
#include <fcntl.h>
#include <sys/stat.h>
#include <unistd.h>

static int reading_end = -1, writing_end = -1;

// The front keeps the reading end open too, so that it never gets SIGPIPE.
static IntOrNone request_pipe_open(void) {
  int ends[2];
  if (pipe2(ends, O_NONBLOCK | O_CLOEXEC) != 0) return (IntOrNone){.is_some = false};
  writing_end = ends[1];
  return (IntOrNone){.is_some = fcntl(ends[0], F_SETFD, 0) == 0, .value = ends[0]};
}

static bool request_pipe_send(uint8_t signal) { return write(writing_end, &signal, 1) == 1; }

static bool request_pipe_attach(int32_t descriptor) {
  struct stat file;
  if (fstat(descriptor, &file) != 0 || !S_ISFIFO(file.st_mode)) return false;
  reading_end = descriptor;
  return fcntl(descriptor, F_SETFD, FD_CLOEXEC) == 0;
}

static IntOrNone request_pipe_receive(void) {
  uint8_t signal = 0;
  bool is_read = reading_end >= 0 && read(reading_end, &signal, 1) == 1;
  return (IntOrNone){.is_some = is_read, .value = signal};
}
