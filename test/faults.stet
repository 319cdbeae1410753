// Counts page faults while prepared counters use each of their places for the first time. No claim
// can see whether memory has been touched, and the allocator hands over zeros that haven't been.
import counters { PreparedCounter }
import /testing/scripts { check, has_process_stats, process_stats, skip }
import /testing/values { integer }

const places = 16_000_000
const tries = 3

// Makes updates by amounts, writes in every group of places, and then carries past the top. Returns
// the faults that took.
fn faults_in_use(edit counter: PreparedCounter) -> Int {
  var signs = 0
  before = process_stats().page_faults
  for _ in 0..1000 {
    counter.add_amount(Int.max_value())
    counter.subtract_amount(Int.max_value() / 3)
  }

  for exponent in 0..counter.places by 16 {
    for _ in 0..3 { counter.add_power(exponent) }
    signs += counter.sign()
  }

  for _ in 0..1000 { counter.add_power(counter.places - 1) }
  faults = process_stats().page_faults - before

  // Using the answers keeps the compiler from dropping the work.
  check(signs == counter.places / 16 and counter.width() > counter.places, "the counter grows")
  faults
}

fn main() {
  if not has_process_stats() { return skip("the system has no statistics for a process") }

  // This program's own code and its stack have first faults too. test/code_pages.stet checks the
  // package's code.
  var small = PreparedCounter.new(1024, integer(0))
  _ = faults_in_use(edit small)

  // The kernel can cause a fault by moving a page, but not in try after try. All the counters are
  // made first, so that none is given memory that another has used.
  var made = List.filled_by(tries, _ => PreparedCounter.new(places, integer(0)))
  var copies = copy made
  in_made = List.filled_by(tries, at => faults_in_use(edit made[at]))
  in_copies = List.filled_by(tries, at => faults_in_use(edit copies[at]))
  check(in_made.has(0), "new counters have no faults, but they had {in_made}")
  check(in_copies.has(0), "copies have no faults, but they had {in_copies}")
}
