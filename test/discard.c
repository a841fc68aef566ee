// discard HOW COUNT PROGRAM...: runs PROGRAM that many times in turn, and has Linux discard their
// times. HOW is "ignore" for ignoring SIGCHLD, or "flag" for SA_NOCLDWAIT.
// discard can-count: exits with 0 if this user may count a process's time by perf_event_open.
#include <linux/perf_event.h>
#include <signal.h>
#include <stdio.h>
#include <stdlib.h>
#include <string.h>
#include <sys/syscall.h>
#include <sys/wait.h>
#include <unistd.h>

int main(int count, char **arguments) {
  if (count == 2) {
    struct perf_event_attr event = {
        .size = sizeof event, .type = PERF_TYPE_SOFTWARE, .exclude_kernel = 1};
    return syscall(SYS_perf_event_open, &event, 0, -1, -1, 0) < 0;
  }

  struct sigaction ignore = {.sa_handler = SIG_IGN}, flag = {.sa_flags = SA_NOCLDWAIT};
  sigaction(SIGCHLD, strcmp(arguments[1], "ignore") == 0 ? &ignore : &flag, NULL);
  for (int left = atoi(arguments[2]); left > 0; left--) {
    if (fork() == 0) _exit(execv(arguments[3], arguments + 3));
    wait(NULL);
  }
  puts("done");
}
