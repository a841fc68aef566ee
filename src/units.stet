// The quantities and identities that every other module shares.

// An amount of processor time, in milliseconds.
pub type Millis = Int where it >= 0

// The same, in microseconds.
pub type Micros = Int where it >= 0

// Linux reuses process IDs, so it takes the start time too to name one process.
pub data ProcessId { pid: Int, start_time: Int }
