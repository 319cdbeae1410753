// Builds programs that make 50 calls in a row, as a student's might. Each call of a Counter's
// update is inlined, so the build proves its guards again, and one that's hard to prove makes that
// slow.
//
// Machines differ, so the limit is a part of what it takes to build the package with no cache.
import exec
import io

const stats = "/proc/self/stat"

// Returns how much processor time the programs that this one has run took, in clock ticks.
fn children_time() -> Int {
  text = io.read(stats).utf8_lossy()
  fields = (text.cut_last(')').1 else panic("the fields follow the name")).words().list()
  [fields[13], fields[14]].sum(field => field.to_int() else panic("a time is a number"))
}

// The calls add 2^0, subtract 2^1, add 2^2 and so on. Returns how long the build took.
fn time_to_build(calls: Size, is_fresh: Bool = false) -> Int {
  var source = "import counters \{ Counter }\n\nfn main() \{\n  var counter = Counter.new()\n"
  for n in 0..calls {
    source.add("  counter.{if n % 2 == 0 { "add" } else { "subtract" }}_power({n})\n")
  }

  // This stands for a small edit, so that no earlier build of main can be used.
  source.add("  Log.line(\"{Random.below(1 << 60)}\")\n")
  io.save("tmp/build_time.stet", source + `  Console.print("{counter.value()}")` + "\n}\n")
  build: List<Text> = ["build", "tmp/build_time.stet", "-o", "tmp/build_time_caller"]
  before = children_time()
  _ = exec.output(exec.any_program("stet", if is_fresh { build + ["--fresh"] } else { build }))
  children_time() - before
}

fn main() {
  _ = io.read(stats) catch io.Error { reason: :missing, .. } {
    skip_file = Env.get("SKIP_FILE") else panic("stet names the file")
    io.save("{skip_file}", "there's no {stats}")
    return
  }

  io.make_folders("tmp")
  limit = time_to_build(2, is_fresh: true) / 2
  _ = time_to_build(2)  // This fills the cache.
  time = time_to_build(50)
  if exec.output("tmp/build_time_caller").trim() != "-375299968947541" {
    panic("expected that the value is the sum")
  }

  if time > limit {
    Log.line("the build took {time} clock ticks, and the limit is {limit}")
    panic("expected that 50 calls build quickly")
  }
}
