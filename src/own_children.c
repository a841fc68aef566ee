// The C side of own_children.stet.
// cc:
#include "stet.h"
#include <errno.h>
#include <sys/wait.h>

static bool own_children_exist(void) {
  siginfo_t child;
  return waitid(P_ALL, 0, &child, WEXITED | WNOHANG | WNOWAIT | __WALL) == 0 || errno != ECHILD;
}
