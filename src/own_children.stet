// Whether this process has children, through waitid(2). /proc may hide another user's, and
// `Exec.adopted` leaves out those from before this program.

pub port OwnChildren {
  // Finished ones count too, and aren't reaped.
  exist() readonly -> Bool
}
