// Checks that a prepared counter's ticks only run instructions that were run before the first of
// them. Then none can wait for a page of code, wherever the linker and the system put the pages.
// Counting faults would seldom show one, since the system maps a page's neighbors along with it.
import exec
import io
import /testing/scripts { check, skip }

const cases: List<Text> = ["powers", "copy", "carries", "drawn"]

data Instruction { function: Text, file: Text, line: Text }

// A caller's own functions may hold a call's check of its argument, but none of its work.
fn Instruction.is_callers(self) -> Bool {
  ["main#", "ticks."].any(name => @function.starts_with(name))
    and ["./callers/", "./std/", "./prepared.stet"].any(name => @file.starts_with(name))
}

// Returns all that the caller runs, by address.
fn instructions_run(case: Str, stage: Str) -> Map<Text, Instruction> {
  options: List<Text> = ["--dump-instr=yes", "--compress-strings=no", "--compress-pos=no"]
  _ = exec.output(
    exec.any_program(
      "valgrind",
      options + [
        "--tool=callgrind",
        "--callgrind-out-file=tmp/code_pages.out",
        "tmp/code_pages_caller",
        case,
        stage,
      ],
    )
  )

  var all = Map<Text, Instruction>(), function = "", file = ""
  for line in io.read("tmp/code_pages.out").utf8_lossy().lines() {
    match line.cut('=') {
      ("fn", some(name)) => function = name
      ("fl" | "fi" | "fe", some(name)) => file = name
      else => if line.starts_with("0x") and line.words().list() is [address, number, ..] {
        all[address] = Instruction { function, file, line: number }
      }
    }
  }

  all
}

// Returns the lines that have an instruction which a tick is the first to run.
fn unprepared_lines(case: Str) -> Set<Text> {
  prepared = instructions_run(case, "prepare")
  fresh = instructions_run(case, "tick").filter((address, _) => not prepared.has(address))
  check(fresh.any((_, each) => each.is_callers()), "the caller ticks")
  Set.of(fresh.filter_map((_, each) => {
    if each.is_callers() { none } else { "{each.file}:{each.line}, in {each.function}" }
  }))
}

fn main() {
  _ = exec.output("valgrind --version") catch exec.RunError { reason: :file(:missing), .. } {
    return skip("there's no valgrind")
  }

  // A build for size makes other copies of the code.
  for is_small in [false, true] {
    build: List<Text> = ["build", "callers/ticks.stet", "-o", "tmp/code_pages_caller"]
    _ = exec.output(exec.any_program("stet", if is_small { build + ["--min"] } else { build }))
    for case in cases {
      lines = unprepared_lines(case)
      for line in lines { Log.line("a tick is the first to run {line}") }
      check(lines.is_empty(), "preparing runs all the code of {case}")
    }
  }
}
