// listen WAY: takes SIGUSR1 in that way, and then says how many times it came. Its handler is only
// there to ask for notice.
// With "other" it waits for SIGALRM, and SIGUSR1 would end it.
#include <pthread.h>
#include <signal.h>
#include <stdio.h>
#include <string.h>
#include <sys/signalfd.h>
#include <unistd.h>

static sigset_t wanted;

static void *await(void *unused) {
  int number;
  sigwait(&wanted, &number);
  return unused;
}

static void never_called(int number) {}

int main(int count, char **arguments) {
  if (count < 2) return 2;
  const char *way = arguments[1];
  sigset_t all;
  sigfillset(&all);
  sigemptyset(&wanted);
  sigaddset(&wanted, strcmp(way, "other") == 0 ? SIGALRM : SIGUSR1);
  if (strcmp(way, "other") != 0) signal(SIGUSR1, never_called);
  int is_selective = strcmp(way, "poll") == 0 || strcmp(way, "other") == 0;
  sigprocmask(SIG_BLOCK, is_selective ? &wanted : &all, NULL);

  if (strcmp(way, "thread") == 0) {
    pthread_t thread;
    pthread_create(&thread, NULL, await, NULL);
    pthread_join(thread, NULL);
  } else if (strcmp(way, "signalfd") == 0) {
    struct signalfd_siginfo info;
    if (read(signalfd(-1, &wanted, 0), &info, sizeof info) < 0) return 1;
  } else if (strcmp(way, "poll") == 0) {
    while (sigtimedwait(&wanted, NULL, &(struct timespec){0, 0}) < 0) usleep(1000);
  } else {
    await(NULL);
  }

  int times = 1;
  while (sigtimedwait(&wanted, NULL, &(struct timespec){0, 400000000}) > 0) times++;
  printf("heard %d\n", times);
}
