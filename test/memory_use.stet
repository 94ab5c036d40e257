// Reads how much memory this program uses, for the scripts in this folder.

import io

// Each of these returns none on a system that doesn't report it this way.
pub fn resident_bytes() -> Int? { status_bytes("VmRSS:") }

// The most memory that the program has had so far.
pub fn peak_bytes() -> Int? { status_bytes("VmHWM:") }

// Tells `stet test` that the script couldn't measure anything.
pub fn report_skipped() {
  if Env.get("SKIP_FILE") is some(path) { io.save("{path}", "memory can't be measured here") }
}

fn status_bytes(label: Str) -> Int? {
  status = io.read("/proc/self/status") catch io.Error { reason: :missing, .. } { return none }
  line = try status.utf8_lossy().lines().first_where(line => line.starts_with(label))
  1024 * try (try line.words().get(1)).to_int()
}
