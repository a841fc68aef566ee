// burn SECONDS [THREADS]: computes until the process has used that much processor time.
#include <pthread.h>
#include <stdlib.h>
#include <time.h>

static double seconds;

static void *burn(void *unused) {
  while (clock() < seconds * CLOCKS_PER_SEC) {
    for (volatile int i = 0; i < 20000; i++) {}
  }
  return unused;
}

int main(int count, char **arguments) {
  seconds = atof(arguments[1]);
  for (int more = count > 2 ? atoi(arguments[2]) - 1 : 0; more > 0; more--) {
    pthread_t thread;
    pthread_create(&thread, NULL, burn, NULL);
  }
  burn(NULL);
}
