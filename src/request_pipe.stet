// A pipe that carries signals' numbers from the front to the supervisor. If std passed it down, it
// would close the files below it that the job inherits, and the job would get the pipe too.

pub port RequestPipe {
  // For the front. Returns the descriptor that its next child inherits, or none if it can't.
  open() -> Size?

  // Doesn't wait. Returns false if the pipe is full, as it is once thousands are unread.
  send(signal: u8) -> Bool

  // For the supervisor, whose own children then don't inherit it. Returns false if it isn't a pipe.
  attach(descriptor: i32) -> Bool

  // Doesn't wait. It's none if nothing has come, or if there's no front.
  receive() -> Size?
}
