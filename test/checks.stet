// The checks that the scripts share.
import io

pub const mebibyte = 1 << 20

pub fn check(holds: Bool, rule: Str) {
  if not holds { panic("this rule was broken: {rule}") }
}

pub fn check_time(start: MonotonicTime, limit: Duration, what: Str) {
  taken = Clock.monotonic() - start
  Log.line("{what} took {taken}")
  check(taken < limit, "{what} takes under {limit}")
}

// Returns none on a system that has no /proc.
pub fn real_memory() -> Int? {
  status = io.read_text("/proc/self/status") catch e {
    if e.reason is :missing { return none }
    fail e
  }

  for line in status.lines() {
    if line.words().list() is ["VmRSS:", amount, "kB"] {
      return 1024 * (amount.to_int() else panic("the amount is a number"))
    }
  }

  panic("the status has a line for real memory")
}

pub fn check_memory(least: Int, limit: Int, moment: Str) {
  bytes = real_memory() else {
    Log.line("the real memory {moment} can't be read here")
    return
  }

  Log.line("real memory, {moment}: {bytes / mebibyte} MiB")
  check(least <= bytes < limit, "the real memory {moment} is from {least} up to {limit} bytes")
}
