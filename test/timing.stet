// The clock for the scripts that compare times.

import unix

// This is CPU time, so that the scripts that run side by side count for little.
pub fn cpu_time() -> Duration { 1us * (unix.Process.read_clock(:thread) / 1000) }
