# callchain
A kernel package for calls between objects in simulated processes. It delivers a callback to the thread that's already waiting in that process, gives other calls to a bounded pool that grows on demand, queues one-way calls for each object, lets an urgent call go ahead of the queue, refuses a call that would deadlock, and unwinds when a process dies.

Nothing in it blocks or runs your code. Your program plays each thread: it takes an event, and then calls or replies on that thread's behalf. So you choose the schedule, and a run always repeats.

## Using it
Add it to a project with `stet add DIR tv/callchain`, where DIR is this folder. If your program has no claims, its release proves none of the package's. Any claim of your own, even an unrelated one, makes it prove about 50 to 100 of them first, which can take up to three minutes.

```stet
import tv/callchain { Kernel }

fn main() {
  var kernel = Kernel.new()
  menu = kernel.spawn("menu", pool_limit: 0)
  tuner = kernel.spawn("tuner", pool_limit: 4)
  screen = kernel.publish(menu, "screen")
  control = kernel.publish(tuner, "control")

  // The 0 is a code whose meaning the two processes agree on.
  _ = kernel.call(kernel.main_thread(menu), control, 0, "news")
  while kernel.next_event() is some((thread, event)) {
    is_tuner = kernel.process_of(thread) == tuner
    match event {
      :call(request) if is_tuner => _ = kernel.call(thread, screen, 0, request.payload)
      :call(_) => {
        Console.print(kernel.describe_chains().trim_end())
        kernel.reply(thread, 0, "shown")
      }
      :reply(reply) if is_tuner => kernel.reply(thread, 0, reply.payload)
      :reply(reply) => Console.print(reply.payload.utf8_lossy())
      :one_way(_) | :server_died(_) | :death_notice(_) => panic("nothing here sends or dies")
    }
  }
}
```
The menu has no pool, and still gets the tuner's call:
```text
menu/0
  -> #0 tuner.control, on tuner/2
  -> #1 menu.screen, back on menu/0
shown
```
demo/main.stet is a fuller program, with one-way calls and a tuner that crashes and is restarted. Build it with `stet build demo/main.stet -o tmp/demo`, and run `tmp/demo`.

| Call | What it does |
|-|-|
| `spawn(name, pool_limit)` | Starts a process, with a `main_thread(process)`. `add_thread(process)` gives it another thread that can call. |
| `publish(process, name)` | Makes an object. |
| `call(thread, object, code, payload)` | Calls an object. The thread waits for a `:reply` or a `:server_died`, and may get callbacks meanwhile. A call to its own process runs on the thread itself. |
| `reply(thread, code, payload)` | Answers the `:call` that the thread is running. |
| `send(thread, object, code, payload)` | Sends a one-way call, which always runs on the pool. |
| `call(…, is_urgent: true)`, `send(…, is_urgent: true)` | Marks a call to go ahead of the queued calls that aren't urgent. |
| `finish(thread)` | Ends the `:one_way` that the thread is running, so that the object's next one can start. |
| `next_event()`, `receive(thread)` | Takes an event for any thread, or for one that you choose. An event owns its payload. `next_event` gives calls, replies and errors in the order that they became ready. |
| `kill(process)` | Ends a process. Each call that waits on it gets one `:server_died`. |
| `watch(process, object)` | Asks for a `:death_notice`. It goes to the process's notice thread when that's outside any call, after any answer of its own. |
| `set_notice_thread(thread)` | Chooses its process's notice thread. That may be the main thread, which it is to begin with, or one from `add_thread`. |
| `chain_views()`, `describe_chains()` | Shows every chain, as data or as text. |
| `deadlock_views(thread, object)` | Says why a call would be refused as a deadlock, by showing the chains that it would wait for. |
| `held_up_by(thread)` | Gives the threads that can act and that this one is waiting for. |
| `pool_view(process)`, `process_of(thread)` | Counts a pool's threads and queued calls, and says whose a thread is. |
| A `Turnstile`'s `add(job)`, `retry(job)` and `next(kernel)` | Lines requests up, so that one that was refused as a deadlock gets through on its next try. |

An operation that can't be done fails at once with a `Refusal`. That includes a call to a process that's already dead, or to one with no pool unless it's a callback. NOTES.md has the finer rules.

### Urgent calls
A key press shouldn't wait behind everything that a busy server has been sent, so mark it as urgent:

```stet
import tv/callchain { Kernel }

fn main() {
  var kernel = Kernel.new()
  menu = kernel.main_thread(kernel.spawn("menu", pool_limit: 0))
  player = kernel.spawn("player", pool_limit: 1)
  keys = kernel.publish(player, "keys")
  for number in 1..=200 {
    channel = kernel.publish(player, "channel {number}")
    kernel.send(menu, channel, 0, "update {number}")
  }

  kernel.send(menu, keys, 0, "mute", is_urgent: true)

  for _ in 0..3 {
    some((thread, :one_way(request))) = kernel.next_event() else panic("the player has work")
    Console.print(request.payload.utf8_lossy())
    kernel.finish(thread)
  }
}
```
The first update already has the player's thread, and the key press is next:
```text
update 1
mute
update 2
```
- Urgent calls start in the order they were queued, whichever their kind. The rest keep their order, and wait for as long as urgent ones keep coming.
- **One-way calls to an object still run in sending order.** An urgent one waits for the earlier ones to its object, and only then goes ahead of the queue. So give key presses an object of their own, as here, and mark every one, or make them ordinary calls.
- The mark makes no difference to a callback, or to a call that finds a thread. It interrupts nothing, and earns no extra thread.
- It isn't passed on, and no event, view or count shows it. A server marks its own calls if it wants them to be urgent.

### When requests cross
A request is a chain, and holds each pool thread that's in it. A call that's queued for a full pool waits for the requests that hold that pool's threads. If one of those has its top call queued, it also waits for the requests that hold the threads of that pool, and so on.

If every request that a call would wait for is the caller's own or has its top call queued, `call` fails with `would_deadlock`. A callback or a one-way call never does. The thread keeps running, and should reply with a failure, so that the other requests can go on.

**Trying again at once may never succeed.** Clients that do so can keep each other refused forever, and steady traffic can refuse one every time. So start every request through one `Turnstile`, and give a refused one back to it with `retry`:

```stet
import tv/callchain { Kernel, ThreadId, Turnstile }

const ok: u32 = 0
const busy: u32 = 1

fn main() {
  var kernel = Kernel.new()
  menu = kernel.spawn("menu", pool_limit: 0)
  tuner = kernel.publish(kernel.spawn("tuner", pool_limit: 1), "control")
  player = kernel.publish(kernel.spawn("player", pool_limit: 1), "control")

  // Two threads of the menu each have a request, and to serve it, each server calls the other.
  requests = Map.of_pairs([(kernel.add_thread(menu), tuner), (kernel.add_thread(menu), player)])
  var turnstile = Turnstile<ThreadId>.new()
  for client, _ in requests { turnstile.add(client) }

  loop {
    while turnstile.next(kernel) is some(client) {
      _ = kernel.call(client, requests[client], 0, "")
    }

    (thread, event) = kernel.next_event() else break
    match event {
      :call(request) if request.sender == menu => {
        other = if request.object == tuner { player } else { tuner }
        _ = kernel.call(thread, other, 0, "") catch :would_deadlock {
          Console.print("{kernel.deadlock_views(thread, other).size} requests clash")
          kernel.reply(thread, busy, "")  // This frees the thread that the other request needs.
        }
      }
      :call(_) => kernel.reply(thread, ok, "")
      :reply(reply) if requests.has(thread) => {
        Console.print("menu/{thread}: {if reply.code == ok { "done" } else { "busy" }}")
        if reply.code == busy { turnstile.retry(thread) }
      }
      :reply(reply) => kernel.reply(thread, reply.code, reply.payload)
      :one_way(_) | :server_died(_) | :death_notice(_) => panic("nothing here sends or dies")
    }
  }
}
```
```text
2 requests clash
menu/4: busy
menu/3: done
menu/4: done
```
**Why it works.** Requests leave the turnstile in the order they came, and until one is refused, none waits there. A retry waits until no chain is open, and holds back the requests behind it. So nothing new starts, and since nothing deadlocks, the requests that are under way all end, so long as servers answer. The retry then runs alone, and a request that runs alone never waits for a thread, so it can't be refused. When it ends, the others go on together as before.

That holds for any number of servers, whatever is urgent, if you keep to these rules:
- **Every request goes through the same turnstile,** and not just the refused ones. Traffic that goes around it can refuse a retry, or keep it and all behind it waiting. You choose what it holds for each request, such as a thread, an object and a payload. Make each call before you ask `next` for another.
- **A one-way call is a request too,** even if a server sends it. When it comes out, send it from any running thread of the sender's process, such as one that you keep free for that. If its server is refused, have that `finish`, and `retry` the one-way call, which then follows those that were sent meanwhile.
- **An ordinary call that's made while running a call is part of that request,** even in a callback. Make it at once, or it could wait for its own chain to end.

While a retry waits or runs, so do new requests, even urgent ones. A server that never answers then holds them all up, until it's killed.

Two questions help to find the cause, and neither changes anything:
- `deadlock_views(thread, object)` gives the requests that a refused call would wait for, whole and oldest first, as `chain_views` does. The caller's own is among them, without the new call. There are none if the call would be accepted.
- `held_up_by(thread)` tells a watchdog which server is stuck. A thread can act if it's running or has an event to receive. The answer is the thread that has the request's top call, or if that call is queued, the threads that can act in all the requests that it waits for, lowest id first. There are none for a thread that's idle or can act itself.

### When a server dies
A death never splits a chain. A call to a dead server ends once every call above it has ended, and its caller then gets its error. With nothing above it, that's at once. The errors for queued calls come in the order that those calls would have started.

Say that the menu calls the tuner, which calls the player, and the tuner crashes. The player carries on, and can still call the menu back. The menu gets its error when the player replies. So a stuck player holds up the menu, just as it would with no crash.

### Keeping a thread for notices
A thread that's stuck in a call, or that calls again on each reply, doesn't hear its notices. To hear at once, add a thread, choose it and leave it free:

```stet
listener = kernel.add_thread(menu)
kernel.set_notice_thread(listener)
kernel.watch(menu, control)

// Whatever the menu's main thread is doing, the notice is ready as soon as the tuner dies.
kernel.kill(tuner)
if kernel.receive(listener) is some(:death_notice(_)) { Console.print("the tuner has died") }
```
`next_event` finds the notice too. The listener can make calls about a notice, and its other notices wait until it has its answer. You can choose again at any time, whatever the threads are doing, and the notices that haven't been received go to the new thread in the same order.

## Limits
- **Queues have no limit.** A sender that outruns an object for long enough will use up memory. A million one-way calls of 32 bytes take about 100 MB.
- **Memory is kept for reuse.** An object keeps the memory of its longest queue while its process lives, and a chain keeps that of its greatest depth.
- **An ordinary call can overtake its own thread's one-way calls,** and so read an old value.
- **A sender can't tell which one-way calls a death lost.** They're dropped with no error.
- **An urgent request can still wait behind a long queue at a later server,** since the mark isn't passed on.
- **Ids are never reused,** so a stale id is always refused. A dead process leaves a small record for itself and each of its threads and objects, which is about 700 bytes for each restart, for as long as the kernel lasts.

## What's proved
These hold after any operations, in any order, whichever calls are urgent. The claims are on `Kernel`, `Turnstile` and their methods, and rules/ defines their terms. They don't say that a request ever finishes: a server may never reply, a queued call may wait behind urgent ones forever, and a call that's tried again at once may be refused every time.

**Callbacks**
- If a running thread calls a living process that has a thread waiting in its chain, the call is accepted and goes to that thread with its payload. It replaces no event of that thread's, and uses no pool and no new thread.
- A call to the caller's own process goes to the caller in the same way, whether or not it's in a chain yet.
- A chain is never split, whoever dies. A call keeps its place until it ends, and only ends once every call above it has. So callbacks reach the threads on both sides of a dead server.

**Deadlock**
- No request ever deadlocks, whoever dies. That is, none is queued for a pool in a *knot*: a group of pools where every thread is in a request that's queued for a pool of that group.
- A running thread's `call` to a living process that has a pool is refused exactly when it isn't a callback, that pool is full, and queuing the call would put the pool in a knot.
- Every waiting thread is held up by some thread that can act. `held_up_by` gives exactly those that it's waiting for, each once and lowest id first, and none for a thread that isn't waiting. It answers for every living thread, and no other.
- `deadlock_views` gives chains exactly when the call would be refused as a deadlock. They're the ones that the call would wait for and no others, whole and oldest first. It fails exactly when the call would be refused for another reason.

**Trying again**
- A running thread's `call` to a living process that has a pool is neither refused nor queued, if no chain is open but its own.
- A turnstile gives each request once, in the order they were added. It gives a retry only when no chain is open, and then nothing more until it has seen that there's none again. It holds a request back for no other reason.

**Deaths and answers**
- When a process dies, each call that a living thread has open to it ends in a `:server_died` for that thread. The error comes as soon as no call is open above it, and no sooner. A `reply` ends its call even if the caller has died.
- The only other way for a living thread's call to end is a `reply` by the thread that's running it, which gives the caller that code and payload. A call that has ended is never open again, so it gets no second answer.
- When a process dies, each living thread whose call was queued for it has its error at once. `next_event` gives those errors in the order that the calls would have started, whatever their callers did before.
- Only `kill` ends a process, and only the one that it's given.

**Death notices**
- Once a watched object has died, each living watcher has exactly one notice for it, until that's received. No process gets a notice that it didn't ask for, or one for a living object.
- A process's notices go to its notice thread and no other, oldest first. If one is waiting and that thread is running outside any call, `receive` gives it, and `next_event` doesn't return none.
- Only `set_notice_thread` changes that thread, and it adds, drops and reorders no notice. It accepts every living thread that isn't in a pool, and no other.

**One-way calls**
- `send` puts a call after its object's unfinished ones, and `finish` ends the oldest. Nothing else adds, drops or reorders one while the object's process lives.
- An object's oldest unfinished call is running on one thread or is queued for one, and no other call of that object's is. Its event has the code and payload that were sent.

**Queues and urgent calls**
- A call that has to be queued goes last among its pool's urgent calls if it's marked, and last among the rest if it isn't. A callback, or a call that finds a thread, changes no queue.
- A one-way call only joins the queue once its object's earlier ones have finished, and keeps its mark until then. So other work can start before an urgent one that's still waiting for its turn.
- When a pool's thread comes free, it's given the first urgent call in the queue, or if there's none, the first of the rest. That includes a one-way call whose turn has just come. It skips only ordinary calls whose callers have died, and is left idle only if nothing else is queued.
- While a pool has an urgent call queued, no other work leaves its queue. Nothing else adds to a living process's queue, or drops or reorders what's there.

**The views**
- `chain_views` has every chain once, oldest first, with all of its calls in order and the thread that has each.
- `pool_view` answers for every living process. Its `queued` is the number of calls in the queue, leaving out ordinary ones whose callers have died. Its `held` is the number of one-way calls that wait behind an earlier one to their object.

**The rest**
- A call, reply or error that a thread has been given stays there until the thread receives it or dies. `next_event` returns none only if no thread has one.
- `spawn`, `add_thread` and `publish` each give a new id. A new thread is running outside any call, and an object always belongs to the process that published it.
- A pool never has more threads than the limit that `spawn` was given, and grows only when none is idle. It has queued work only when it's at its limit with none idle. Each of its threads is either idle or held by a request.
- A running thread's `send` to a living process that has a pool is accepted, and so is its `reply` or `finish` for the call that it's running. `add_thread`, `publish`, `receive`, `watch` and `kill` are refused only for an unknown id or a dead process. A refused operation changes nothing.
- No call is left waiting to start in a dead process, and a dead caller's queued call leaves its chain.
- Each operation that changes the kernel ends, and doesn't panic unless it runs out of memory or ids (2^63 calls, or 2^32 chains at once).

## What's only tested
- **That a server gets each call once, with the right `sender`.** The same goes for an ordinary call's `object` and `code`, and for its payload if it isn't a callback.
- **That a program which imports the package can be released.** test/releases.sh releases this page's programs, the demo and one that uses every operation. slow/importer_proofs.sh releases one that has a claim of its own. The prover's search differs from one such program to the next, so another might still reach its limit.
- **That `next_event` gives calls, replies and errors in the order that they became ready,** apart from the errors above.
- **That a program which marks nothing gets the same answers as from a kernel with no urgent calls,** and that an urgent call's event is like any other's.
- **That a knot lasts until a death,** so that a refused call could never have had a thread. The tests let every other request run on, and find the call still refused.
- **That `deadlock_views` has the caller's own chain,** and has no chain twice.
- **That a refused request succeeds on its next try,** if every request goes through a turnstile. The test draws up to five servers, and endless requests with callbacks, urgent calls and one-way calls.
- **`describe_chains`, `main_thread`, `process_of`,** `pool_view`'s counts of threads, and which `Refusal` is given.
- **That the views and the two questions always end, and don't panic,** that they take no time for requests that have ended, and that `pool_view` takes none for the number of calls, objects or dead callers.
- **That a payload is copied once.** The tests count the bytes that are allocated on each route that a payload can take. They also find that a warmed-up kernel allocates nothing else, and that a death frees the process's watches and the payloads that were queued for it or by it. Its one-way calls still run.
- **That the depth of a chain doesn't slow what happens at its top,** even after deaths, and that neither depth nor a long queue slows a refusal. Nor does a long queue slow an urgent call.

The tests compare the kernel with a plain model on random schedules, and separately look for lost answers, lost or repeated notices and reordering.

## Speed
test/large_loads.stet gave these times on one core.

| Load | Time for each |
|-|-:|
| A call and its reply, 32 bytes each way | 55 ns |
| The same with 1 MiB each way, which is as long as two plain copies | 46 µs |
| A million queued one-way calls | 55 ns |
| A million nested callbacks in one chain, whether or not a caller dies halfway | 50 ns |
| Half a million errors from one death | 70 to 250 ns |
| A million calls to dead servers, which one reply ends | 30 ns |
| A chain through 10,000 processes | 1.8 µs |
| Half a million notices, with a new choice of thread for each | 140 ns |
| Half a million refusals, with the time to build chains and queues of that size | 570 ns |
| A ring of 100,000 servers, with its one refusal and both questions | 1.1 µs |
| 200,000 queued calls, of which every second one is urgent | 160 ns |
| Half a million urgent one-way calls, with a quarter of a million others that they pass | 170 ns |

Routing a call takes time for each process in its chain, but not for the chain's depth. A call to a full pool also takes time for the pool threads that it would wait for, until it meets another request that can act. A death takes time for the calls above the one that brought the process into each chain. Choosing a notice thread takes time for each thread in its process's pool. A view of the chains takes time for the calls that are open, and `pool_view` takes the same time whatever it counts, which test/quick_views.stet checks.
