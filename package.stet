stet 55 sha384:26ddffcae810c9e652173bd82c143449b901fbec22662ef3d37be99e9c436ea6b13803723d2f2c6d0cbd96cded67af8a

// All that this program may access. If its code needs more, stet check says what to add.
limits src/main.stet
  may read /proc
  may run anything
  only src/children, src/front may use exec.any_program
  only src/control may use src/cpu_limit.CpuLimit

// A sandboxed library can't reach other processes' limits, which is all that this one is for.
foreign src/cpu_limit trusted

// Nor can it count the time of this program's children.
foreign src/job_clock trusted
foreign src/exact_time trusted

// Nor can it ask whether this program has any, or leave a file open for one.
foreign src/own_children trusted
foreign src/request_pipe trusted
