// Counts page faults while prepared counters use each of their places for the first time. No claim
// can see whether memory has been touched, and the allocator hands over zeros that haven't been.
import big
import counters { PreparedCounter }
import io

const places = 16_000_000
const tries = 3
const stats = "/proc/self/stat"

// Returns how many faults the process has had, whether or not they needed the disk.
fn page_faults() -> Int {
  text = io.read(stats).utf8_lossy()
  fields = (text.cut_last(')').1 else panic("the fields follow the name")).words().list()
  [fields[7], fields[9]].sum(field => field.to_int() else panic("a count is a number"))
}

// Makes updates by amounts, writes in every group of places, and then carries past the top. Returns
// the faults that took.
fn faults_in_use(edit counter: PreparedCounter) -> Int {
  var signs = 0
  before = page_faults()
  for _ in 0..1000 {
    counter.add_amount(Int.max_value())
    counter.subtract_amount(Int.max_value() / 3)
  }

  for exponent in 0..counter.places by 16 {
    for _ in 0..3 { counter.add_power(exponent) }
    signs += counter.sign()
  }

  for _ in 0..1000 { counter.add_power(counter.places - 1) }
  faults = page_faults() - before

  // Using the answers keeps the compiler from dropping the work.
  if signs != counter.places / 16 or counter.width() <= counter.places {
    panic("expected that the counter grows")
  }

  faults
}

fn main() {
  _ = io.read(stats) catch io.Error { reason: :missing, .. } {
    skip_file = Env.get("SKIP_FILE") else panic("stet names the file")
    io.save("{skip_file}", "there's no {stats}")
    return
  }

  // This program's own code and its stack have first faults too. test/code_pages.stet checks the
  // package's code.
  var small = PreparedCounter.new(1024, big.Integer.from_int(0))
  _ = faults_in_use(edit small)

  // The kernel can cause a fault by moving a page, but not in try after try. All the counters are
  // made first, so that none is given memory that another has used.
  var made = List.filled_by(tries, _ => PreparedCounter.new(places, big.Integer.from_int(0)))
  var copies = copy made
  in_made = List.filled_by(tries, at => faults_in_use(edit made[at]))
  in_copies = List.filled_by(tries, at => faults_in_use(edit copies[at]))
  if not in_made.has(0) or not in_copies.has(0) {
    panic("expected no faults, but new counters had {in_made} and copies had {in_copies}")
  }
}
