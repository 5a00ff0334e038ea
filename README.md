# callchain
This package is a kernel for calls between objects in simulated processes. A television's menu, tuner and player call one another back and forth within one request, and the kernel gives each callback to the thread that's already waiting in that process. Other calls go to a bounded pool of threads, and one-way calls queue for each object. If a server dies, each call that was waiting on it gets one error.

Nothing in the kernel blocks or runs your code. Your program plays each thread: it takes an event, and then calls or replies on that thread's behalf. So you choose the schedule, and a run always repeats.

## A first call
Make a project with `stet new app tool empty`. In it, run `stet add DIR tv/callchain`, where DIR is this folder. Put this program in src/main.stet, and run `stet run src/main.stet`.

```stet
import tv/callchain { Kernel }

fn main() {
  var kernel = Kernel.new()
  menu = kernel.spawn("menu", pool_limit: 0)
  tuner = kernel.spawn("tuner", pool_limit: 4)
  screen = kernel.publish(menu, "screen")
  control = kernel.publish(tuner, "control")

  // The 0 is a code whose meaning the two processes agree on.
  _ = kernel.call(kernel.main_thread(menu), control, 0, "news")
  while kernel.next_event() is some((thread, event)) {
    is_tuner = kernel.process_of(thread) == tuner
    match event {
      :call(request) if is_tuner => _ = kernel.call(thread, screen, 0, request.payload)
      :call(_) => {
        Console.print(kernel.describe_chains().trim_end())
        kernel.reply(thread, 0, "shown")
      }
      :reply(reply) if is_tuner => kernel.reply(thread, 0, reply.payload)
      :reply(reply) => Console.print(reply.payload.utf8_lossy())
      :one_way(_) | :server_died(_) | :death_notice(_) => panic("nothing here sends or dies")
    }
  }
}
```
The menu has no pool, and still gets the tuner's call:
```text
menu/0
  -> #0 tuner.control, on tuner/2
  -> #1 menu.screen, back on menu/0
shown
```
For a fuller program, with one-way calls and a tuner that crashes, run `stet run demo/main.stet` in this folder.

## The operations
| Operation | What it does |
|-|-|
| `spawn(name, pool_limit)` | Starts a process, with a `main_thread`. `add_thread` gives it another thread that can call. |
| `publish(process, name)` | Makes an object. |
| `call(thread, object, code, payload)` | Calls an object. The thread waits for a `:reply` or a `:server_died`, and may get callbacks meanwhile. |
| `reply(thread, code, payload)` | Answers the `:call` that the thread is running. |
| `send(thread, object, code, payload)` | Sends a one-way call, which always runs on the pool. |
| `finish(thread)` | Ends the `:one_way` that the thread is running, so that the object's next one can start. |
| `next_event()`, `receive(thread)` | Takes the next event of any thread, or of one that you choose. |
| `kill(process)` | Ends a process. |
| `watch(process, object)` | Asks for a `:death_notice` when the object's process dies. |
| `set_notice_thread(thread)` | Chooses which of its process's threads gets notices. |
| `chain_views()`, `describe_chains()` | Shows each request as a *chain* of open calls, as data or as text. |
| `deadlock_views(thread, object)` | Shows the chains that a call would wait for, if it would be refused as a deadlock. |
| `held_up_by(thread)` | Gives the threads that can act and that this one is waiting for. |
| `pool_view(process)`, `process_of(thread)` | Counts a pool's threads and calls, and says whose a thread is. |

An operation that can't be done fails at once with a `Refusal`. That includes a call to a dead process, or to one with no pool unless it's a callback. NOTES.md has the finer rules.

**Urgent calls.** Pass `is_urgent: true` to `call` or `send` to go ahead of the queued calls that aren't urgent, as demo/urgent.stet does. One-way calls to an object still run in sending order, so give key presses an object of their own, and mark every one.

**Deaths.** A call to a dead server gets its error once every call above it in its chain has ended. If the menu calls the tuner, which calls the player and then crashes, the player carries on, and the menu gets its error when the player replies.

**Notices.** A thread only hears notices when it's outside any call. To hear at once, add a thread, choose it with `set_notice_thread` and leave it free.

### When requests cross
A request holds each pool thread that's in its chain. If a call could never get a thread, because every request that it would wait for is its own or is queued too, it fails with `would_deadlock`. The thread keeps running, and should reply with a failure so that the others can go on.

**Trying again at once may never succeed,** since clients can keep each other refused forever. So `add` every request to one `Turnstile`, start it when `next` gives it to you, and give a refused one back with `retry`, as demo/crossing.stet does. A retry waits until no chain is open, and holds back the requests behind it. It then runs alone, so it can't be refused as a deadlock. That works if you keep to these rules:
- Every request goes through the same turnstile, and you make its call before you ask `next` for another.
- A one-way call is a request too, even if a server sends it. If its server is refused, have that `finish`, and `retry` the one-way call.
- An ordinary call that's made while running a call is part of that request. Make it at once, or it could wait for its own chain to end.

## Limits
- Queues have no limit, so a sender that outruns an object will use up memory. A million one-way calls of 32 bytes take about 100 MB.
- An object keeps the memory of its longest queue while its process lives, and a chain keeps that of its greatest depth.
- Ids are never reused, so each restart of a process leaves a record of about 700 bytes.
- An ordinary call can overtake its own thread's one-way calls, and so read an old value.
- A sender can't tell which one-way calls a death lost. They're dropped with no error.
- An urgent request can still wait behind a long queue at a later server, since the mark isn't passed on.
- While a turnstile's retry waits or runs, new requests wait too, even urgent ones. A server that never answers then holds them all up, until it's killed.
- If your program has no claims, its release proves none of the package's. Any claim of your own, even an unrelated one, makes it prove about 50 to 100 of them first, which can take up to three minutes. Each such program that we tried was released, but the prover's search differs from one to the next, so yours might reach its limit.
- `must terminate` and `must not panic` each refuse some operations, including `call` and `kill`. slow/each_operation.sh lists those that they accept one at a time. `must terminate` also refuses `next_event` in a program that uses `send` or `watch`.

## What's proved
These rules hold after any operations, in any order. They don't say that a request ever finishes: a server may never reply, and a queued call may wait behind urgent ones forever.
- **Callbacks.** A running thread's call to a living process that has a thread waiting in its chain, or to its own process, goes to that thread with its payload. It uses no pool and no new thread. No death splits a chain.
- **Answers.** A living thread's call ends once, either in its server's reply as that was sent, or in one error if the server has died. The error comes as soon as no call is open above it. The errors for a dead server's queued calls come in the order that those calls would have started.
- **One-way calls.** An object's one-way calls run one at a time in sending order, with the code and payload that were sent. None is dropped while the object's process lives.
- **Pools.** A pool never passes its limit, grows only when no thread is idle, and queues work only when it's full. A thread that comes free takes the oldest urgent call in the queue, or else the oldest of the rest. It skips only ordinary calls whose callers have died.
- **Deadlock.** Every waiting thread is held up by some thread that can act, whoever dies. A running thread's call to a living pool, if it isn't a callback, is refused exactly when queuing it would make a *knot*: a group of full pools whose threads are all in requests that are queued for that group. It's neither refused nor queued if no chain is open but its own.
- **The turnstile.** It gives each request once, in order. It gives a retry only when no chain is open, and then nothing more until there's none again. It holds a request back for no other reason.
- **Notices.** Each living watcher of a dead object has exactly one notice for it until that's received, and nobody else has any. Notices go to the chosen thread alone, oldest first.
- **Events.** A call, reply or error stays with its thread until that receives it or dies. `next_event` returns none only if no thread has one and no notice is due.
- **Views.** `chain_views` has every chain once, whole and oldest first. `deadlock_views` gives the chains that a call would wait for exactly when it would be refused as a deadlock. `held_up_by` gives exactly the threads that one is waiting for, and `pool_view`'s `queued` and `held` are right.
- **Refusals and panics.** A refused operation changes nothing. A running thread's `send` to a living pool is accepted, and so is its `reply` or `finish` for the call that it's running. Each operation that changes the kernel ends, and doesn't panic unless it runs out of memory or ids (2^63 calls, or 2^32 chains at once).

## What's only tested
- A payload is copied once, and a warmed-up kernel allocates nothing else. A death frees the process's watches and the payloads that were waiting for it.
- A server gets each call once, with the right `sender`. The same goes for an ordinary call's `object` and `code`, and for its payload if it isn't a callback.
- `next_event` gives calls, replies and errors in the order that they became ready. An urgent call's event is like any other's.
- A call that's refused as a deadlock could never have had a thread, short of a death. Through a turnstile, its request succeeds on the next try.
- `deadlock_views` has the caller's own chain, and has no chain twice.
- `describe_chains`, `main_thread`, `process_of` and `pool_view`'s counts of threads are right, and so is the `Refusal` that's given. The views always end, and don't panic.
- A program that imports the package can be released, even with its own `claim terminates` around any of the kernel's operations. The same goes for `claim never panics`, except around `call`, `send`, `reply`, `finish` and `pool_view`.
- The kernel is fast. On one core, a call and its reply take 55 to 100 ns with 32 bytes each way, depending on the machine. A deep chain doesn't slow what happens at its top, a long queue doesn't slow an urgent call or a refusal, and requests that have ended don't slow a view.

## Where the checks are
| Place | What it holds | How to run it |
|-|-|-|
| The .stet files in this folder | They have the kernel, with the claims at the top of each function and below `Kernel`. | `stet prove` |
| rules/ | It defines the terms that the claims use, and has the lemmas. | `stet prove` |
| proofs/ | It keeps the proofs that took a long search. | `stet prove` |
| tests/ | It has the tests by subject, random traffic, and a plain model to compare the kernel with. The few tests that look inside a module are beside it. | `stet test` |
| test/ | It has programs that time large loads, and a script that releases the examples from new projects. | `stet test --scripts` |
| slow/ | It has scripts that release importers with claims or `must` lines of their own. They take up to fifteen minutes each. Run them after you change a claim or a proof, since an importer's proof can fail where the package's passes. | `sh slow/NAME.sh` |
