#!/bin/sh
# Releases programs that kill a process, and claim that doing so never panics or that it ends. Run
# it from the package's folder. It takes a few minutes.
. slow/helpers

cat > "$work/never_panics.stet" <<'STET'
import tv/callchain { Kernel, ProcessId }

fn main() {
  var kernel = Kernel.new()
  tuner = kernel.spawn("tuner", pool_limit: 1)
  stop(edit kernel, tuner)
  Console.print("stopped")
}

fn stop(edit kernel: Kernel, process: ProcessId) {
  claim never panics

  kernel.kill(process) catch _ { return }
}
STET
release never_panics stopped

sed 's|claim never panics|claim terminates|' "$work/never_panics.stet" > "$work/terminates.stet"
release terminates stopped

# README.md's first program gets the same `stop`, and calls it at the end of `main`.
{
  first_block stet |
    sed -e 's|{ Kernel }|{ Kernel, ProcessId }|' -e 's|^}$|\n  stop(edit kernel, tuner)\n}\n|'
  sed -n '/^fn stop/,$p' "$work/never_panics.stet"
} > "$work/readme.stet"
grep -q 'stop(edit kernel, tuner)' "$work/readme.stet"
release readme "$(first_block text)"

cat > "$work/watchdog.stet" <<'STET'
import tv/callchain { Kernel, ProcessId }

fn main() {
  var kernel = Kernel.new()
  menu = kernel.spawn("menu", pool_limit: 0)
  tuner = kernel.spawn("tuner", pool_limit: 1)
  _ = kernel.call(kernel.main_thread(menu), kernel.publish(tuner, "control"), 0, "news")
  fresh = restart(edit kernel, tuner)
  while kernel.next_event() is some((_, event)) {
    if event is :server_died(call) { Console.print("call {call} failed") }
  }

  Console.print("the new tuner is process {fresh}")
}

fn restart(edit kernel: Kernel, stuck: ProcessId) -> ProcessId {
  claim never panics
  claim terminates

  kernel.kill(stuck) catch _ { return stuck }
  kernel.spawn("tuner", pool_limit: 1)
}
STET
release watchdog 'call 0 failed
the new tuner is process 2'
