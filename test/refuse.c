// refuse clock PROGRAM...: runs PROGRAM where Linux refuses perf_event_open, as Debian's and
// Ubuntu's kernels may for a user who isn't root.
// refuse control PROGRAM...: runs PROGRAM where it can't limit or signal another process, as if
// that were another user's.
#include <errno.h>
#include <linux/filter.h>
#include <linux/seccomp.h>
#include <stdbool.h>
#include <stddef.h>
#include <string.h>
#include <sys/prctl.h>
#include <sys/syscall.h>
#include <unistd.h>

#define LOAD(field) BPF_STMT(BPF_LD | BPF_W | BPF_ABS, offsetof(struct seccomp_data, field))
#define ALLOW BPF_STMT(BPF_RET | BPF_K, SECCOMP_RET_ALLOW)
#define DENY BPF_STMT(BPF_RET | BPF_K, SECCOMP_RET_ERRNO | EPERM)
#define REFUSE(call) BPF_JUMP(BPF_JMP | BPF_JEQ, call, 0, 1), DENY
#define PROGRAM(filter) ((struct sock_fprog){sizeof filter / sizeof *filter, filter})

static struct sock_filter no_clock[] = {LOAD(nr), REFUSE(SYS_perf_event_open), ALLOW};

// prlimit's first argument is 0 for the caller itself.
static struct sock_filter no_control[] = {
    LOAD(nr),
    REFUSE(SYS_kill),
    REFUSE(SYS_pidfd_send_signal),
    BPF_JUMP(BPF_JMP | BPF_JEQ, SYS_prlimit64, 1, 0),
    ALLOW,
    LOAD(args[0]),
    BPF_JUMP(BPF_JMP | BPF_JEQ, 0, 0, 1),
    ALLOW,
    DENY,
};

int main(int count, char **arguments) {
  if (count < 3) return 2;
  bool is_clock = strcmp(arguments[1], "clock") == 0;
  struct sock_fprog program = is_clock ? PROGRAM(no_clock) : PROGRAM(no_control);
  if (prctl(PR_SET_NO_NEW_PRIVS, 1, 0, 0, 0) != 0) return 1;
  if (prctl(PR_SET_SECCOMP, SECCOMP_MODE_FILTER, &program) != 0) return 1;
  execv(arguments[2], arguments + 2);
  return 1;
}
