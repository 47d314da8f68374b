// What a script has used so far.

import unix { Process }

pub const megabyte = 1_000_000

// Returns the most bytes that were ever in use at once.
pub fn peak_memory() -> Int {
  :ok(_, _, bytes) = Process.resource_usage() else panic("the host doesn't report its memory")
  bytes
}

pub fn cpu_time() -> Duration {
  :ok(user, system, _) = Process.resource_usage() else panic("the host doesn't report its time")
  1us * (user + system)
}

// Panics unless the job took less than the limit.
pub fn check_time(job: Str, start: Duration, limit: Duration = 10s) {
  Console.print("{job} took {cpu_time() - start}")
  if cpu_time() - start >= limit { panic("that took too long") }
}
