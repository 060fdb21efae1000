// Limits of time and memory, for `tasks.isolated`.
import tasks

pub fn at_most(time: Duration, megabytes: Int) -> tasks.Limits {
  tasks.Limits { cpu: :total(time), memory: megabytes << 20 }
}

// For a request that's promised to stay under 1 GB. The limit on memory is a loose one, so this
// allows a third of that.
pub fn under_a_gigabyte(time: Duration) -> tasks.Limits { at_most(time, megabytes: 330) }
