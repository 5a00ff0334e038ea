# callchain
A kernel package for calls between objects in simulated processes. It delivers a callback to the thread that's already waiting in that process, gives other calls to a bounded pool that grows on demand, queues one-way calls for each object, and unwinds when a process dies.

Nothing in it blocks or runs your code. Your program plays each thread: it takes an event, and then calls or replies on that thread's behalf. So you choose the schedule, and a run always repeats.

## Using it
Add it to a project with `stet add DIR tv/callchain`, where DIR is this folder.

```stet
import tv/callchain { Kernel }

fn main() {
  var kernel = Kernel.new()
  menu = kernel.spawn("menu", pool_limit: 0)
  tuner = kernel.spawn("tuner", pool_limit: 4)
  screen = kernel.publish(menu, "screen")
  control = kernel.publish(tuner, "control")

  // The 0 is a code whose meaning the two processes agree on.
  _ = kernel.call(kernel.main_thread(menu), control, 0, "news")
  while kernel.next_event() is some((thread, event)) {
    is_tuner = kernel.process_of(thread) == tuner
    match event {
      :call(request) if is_tuner => _ = kernel.call(thread, screen, 0, request.payload)
      :call(_) => {
        Console.print(kernel.describe_chains().trim_end())
        kernel.reply(thread, 0, "shown")
      }
      :reply(reply) if is_tuner => kernel.reply(thread, 0, reply.payload)
      :reply(reply) => Console.print(reply.payload.utf8_lossy())
      :one_way(_) | :server_died(_) | :death_notice(_) => panic("nothing here sends or dies")
    }
  }
}
```
The menu has no pool, and still gets the tuner's call:
```text
menu/0
  -> #0 tuner.control, on tuner/2
  -> #1 menu.screen, back on menu/0
shown
```
demo/main.stet is a fuller program, with one-way calls and a tuner that crashes and is restarted. Build it with `stet build demo/main.stet -o tmp/demo`, and run `tmp/demo`.

| Call | What it does |
|-|-|
| `spawn(name, pool_limit)` | Starts a process, with a `main_thread(process)`. `add_thread(process)` gives it another thread that can call. |
| `publish(process, name)` | Makes an object. |
| `call(thread, object, code, payload)` | Calls an object. The thread waits for a `:reply` or a `:server_died`, and may get callbacks meanwhile. A call to its own process runs on the thread itself. |
| `reply(thread, code, payload)` | Answers the `:call` that the thread is running. |
| `send(thread, object, code, payload)` | Sends a one-way call, which always runs on the pool. |
| `finish(thread)` | Ends the `:one_way` that the thread is running, so that the object's next one can start. |
| `next_event()`, `receive(thread)` | Takes an event for any thread, or for one that you choose. An event owns its payload. |
| `kill(process)` | Ends a process. |
| `watch(process, object)` | Asks for a `:death_notice`, which goes to the main thread when that's outside any call. |
| `chain_views()`, `describe_chains()` | Shows every chain, as data or as text. |
| `pool_view(process)`, `process_of(thread)` | Counts a pool's threads and queued calls, and says whose a thread is. |

An operation that can't be done fails at once with a `Refusal`. That includes a call to a process that's already dead, or to one with no pool unless it's a callback.

Two separate chains can still deadlock, if each is queued for a full pool that the other is holding. The views show them as queued. NOTES.md has the finer rules.

## What's proved
- If a chain records a thread of the process that's being called, a running thread's call to that living process is accepted and goes to that thread with its payload. No pool changes, and no thread is made.
- A pool never has more threads than its limit, and grows only when it records none as idle. It has queued work only when it's at its limit with none idle.
- An object's queue lets one one-way call through at a time, in the order they came, and loses none.
- A refused operation changes nothing.

## What's only tested
That the kernel keeps those records right, and passes a queue's turn at the right time, is only tested. So are replies, unwinding with exactly one error for each call, death notices and the views. The tests compare the kernel with a plain model on random schedules, and separately look for deadlocks, lost answers and reordering. Indexes and the kernel's own assumptions are checked at run time.

Nothing proves that a payload is copied once. The compiler's list of copies has one for a request and one for a reply, and a large round trip is timed beside two plain copies.

## Speed
test/large_loads.stet gave these times on one core.

| Load | Time for each |
|-|-:|
| A call and its reply, 32 bytes each way | 70 ns |
| The same with 1 MiB each way, which is as long as two plain copies | 170 µs |
| A million queued one-way calls | 110 ns |
| A million nested callbacks in one chain | 70 ns |
| Half a million errors from one death | 130 to 320 ns |
| A chain through 10,000 processes | 2.8 µs |

Routing a call takes time for each process in its chain, but not for the chain's depth.
