// Builds programs that make 50 calls in a row, as a student's might. Each call of a Counter's
// update is inlined, so the build proves its guards again, and one that's hard to prove makes that
// slow.
//
// Machines differ, so the limit is a part of what it takes to build the package with no cache.
import exec
import io
import /testing/scripts { check, has_process_stats, process_stats, skip }

// The calls add 2^0, subtract 2^1, add 2^2 and so on. Returns how long the build took.
fn time_to_build(calls: Size, is_fresh: Bool = false) -> Int {
  var source = "import counters \{ Counter }\n\nfn main() \{\n  var counter = Counter.new()\n"
  for n in 0..calls {
    source.add("  counter.{if n % 2 == 0 { "add" } else { "subtract" }}_power({n})\n")
  }

  // This stands for a small edit, so that no earlier build of main can be used.
  source.add("  Log.line(\"{Random.below(1 << 60)}\")\n")
  io.save("tmp/build_time.stet", source + `  Console.print("{counter.value()}")` + "\n}\n")
  build: List<Text> = ["build", "tmp/build_time.stet", "-o", "tmp/build_time_caller"]
  before = process_stats().children_time
  _ = exec.output(exec.any_program("stet", if is_fresh { build + ["--fresh"] } else { build }))
  process_stats().children_time - before
}

fn main() {
  if not has_process_stats() { return skip("the system has no statistics for a process") }

  io.make_folders("tmp")
  limit = time_to_build(2, is_fresh: true) / 2
  _ = time_to_build(2)  // This fills the cache.
  time = time_to_build(50)
  check(exec.output("tmp/build_time_caller").trim() == "-375299968947541", "the value is the sum")
  check(time <= limit, "50 calls build in {limit} clock ticks, but they took {time}")
}
