// What the scripts in test/ and slow/ share.
import io

const stats_file = "/proc/self/stat"

pub fn check(holds: Bool, what: Str) {
  if not holds { panic("expected that {what}") }
}

// Tells stet that the script can't run on this machine. The script should then return.
pub fn skip(reason: Str) {
  skip_file = Env.get("SKIP_FILE") else panic("stet names the file")
  io.save("{skip_file}", reason)
}

// What the system has counted for this process so far.
pub data ProcessStats {
  page_faults: Int,    // Whether or not they needed the disk.
  children_time: Int,  // The processor time of the programs that it has run, in clock ticks.
}

pub fn has_process_stats() -> Bool {
  _ = io.read(stats_file) catch io.Error { reason: :missing, .. } { return false }
  true
}

pub fn process_stats() -> ProcessStats {
  text = io.read(stats_file).utf8_lossy()
  fields = (text.cut_last(')').1 else panic("the fields follow the name")).words().list()
  ProcessStats {
    page_faults: count_in(fields[7]) + count_in(fields[9]),
    children_time: count_in(fields[13]) + count_in(fields[14]),
  }
}

fn count_in(field: Str) -> Int { field.to_int() else panic("a count is a number") }
