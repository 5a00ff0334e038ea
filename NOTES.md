# Notes

## Rules that must always hold
1. A callback into a process that's waiting in the same request runs on the thread that's waiting, and never needs a spare one, whichever processes have died. So a request that runs alone never waits for a thread.
2. One-way calls to an object run one at a time, in the order they were sent, even if some are urgent.
3. A call gets one answer, and it goes to the thread that made it. If the server dies first, that answer is exactly one error, which comes as soon as no call is open above it. The errors for a dead server's queued calls are all ready at once, and `next_event` gives them in the order that the calls would have started, whatever their callers did before.
4. A pool never grows past its limit or while it has an idle thread. No call is queued while a thread could take it, and no thread takes other work while an urgent call is queued for it.
5. A payload arrives as it was sent, and is copied once.
6. A process that watches an object gets exactly one notice once the object's process has died, however often it changes the thread that it has chosen for notices. The notice goes to that thread alone, when it's outside any call and after any answer of its own.
7. The view shows every chain, whole. A death never splits one, even if a one-way call began it.
8. No request ever deadlocks: every waiting thread is held up by some thread that can act, whoever dies. A call is refused as a deadlock only if it could never have been given a thread, short of a death.
9. If every request goes through one turnstile, one that's given back to it with `retry` succeeds in the end, so long as servers answer.
10. A program that imports the package can be released. If it has no claim of its own, its release proves none of the package's. If it has any, even an unrelated one, its release may prove many of them first. It may claim that a call of any operation ends, and that it never panics if the operation claims that too. A program that could be released stays so when the package's proofs change.

## Other rules
**Calls and queues**
- Any process that has an object's id may call it or watch it. Ids can be guessed, so a server that cares checks the request's `sender`.
- A pool never shrinks, and a thread only ends with its process.
- An ordinary call may run beside a one-way call to the same object.
- A one-way call is held until the one before it finishes, and until then it doesn't count as queued. It has no chain until it has a thread, and is then a request like any other.
- An urgent one-way call keeps its mark while it's held, and never hurries the calls that it's held behind. When its turn comes it goes behind the urgent calls that are already queued, and ahead of the rest, even for the thread that has just finished.
- The urgent mark makes no difference to a callback, or to a call that finds a thread. It interrupts nothing, earns no extra thread, and shows in no event, view or count.

**Deaths and notices**
- A reply that was made before its server died is still delivered, and there's no error as well.
- If a caller dies, a call of its that's still queued is withdrawn, and no longer counts as queued. One that has been given to a thread runs to its end, and its reply is dropped. Its one-way calls still run.
- A watch can't be canceled. It lasts until its notice is received, and until then, watching the same object again does nothing.
- Notices go to a process's main thread until it chooses another. It can choose at any time, and the notices that are waiting go to the new thread in the same order.
- Choosing an unknown thread for notices is refused with `unknown_id`, any thread of a dead process with `dead_process`, and a living pool's thread with `pool_thread`.
- A notice may come anywhere among the other events that `next_event` gives.

**Deadlocks**
- A queued call waits for the requests that hold its pool's threads. If one of those has its top call queued, it also waits for whatever that call does. A request holds its threads on both sides of a dead server.
- A call is queued if even one other request that it would wait for has a thread that can act, even where the waits form a ring. A call that has been queued is never failed or moved to avoid a deadlock.
- A callback or a one-way call is never refused as a deadlock. Every other refusal comes before `would_deadlock`, and no refusal uses a call id.
- `deadlock_views` gets any other refusal that the call would get. It shows chains whole and oldest first, and the caller's own without the new call.
- A thread can act if it's running or has an event to receive. `held_up_by` gives such threads lowest id first, and none for a thread that's idle or can act itself. It refuses an unknown thread with `unknown_id`, and a dead process's with `dead_process`.
- A one-way call that comes out of a turnstile may be sent from any running thread of the sender's process. If it's a retry, it follows those that were sent meanwhile.

**Time**
- Routing a call takes time for each process in its chain. A call to a full pool also takes time for the pool threads that it would wait for, until it meets another request that can act.
- A death takes time for the calls above the one that brought the process into each chain, and choosing a notice thread takes time for each thread in its process's pool.
- A view of the chains takes time for the calls that are open. `pool_view` takes none for the number of calls, objects or dead callers.
