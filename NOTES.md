# Notes

## Rules that must always hold
1. A callback into a process that's waiting in the same request runs on the thread that's waiting, and never needs a spare one, whichever processes have died. So a request that runs alone never waits for a thread.
2. One-way calls to an object run one at a time, in the order they were sent, even if some are urgent.
3. A call gets one answer, and it goes to the thread that made it. If the server dies first, that answer is exactly one error, which comes as soon as no call is open above it. The errors for a dead server's queued calls are all ready at once, and `next_event` gives them in the order that the calls would have started, whatever their callers did before.
4. A pool never grows past its limit or while it has an idle thread. No call is queued while a thread could take it, and no thread takes other work while an urgent call is queued for it.
5. A payload arrives as it was sent, and is copied once.
6. A process that watches an object gets exactly one notice once the object's process has died, however often it changes the thread that it has chosen for notices. The notice goes to that thread alone, when it's outside any call and after any answer of its own.
7. The view shows every chain, whole. A death never splits one, even if a one-way call began it.
8. No request ever deadlocks: every waiting thread is held up by some thread that can act, whoever dies. A call is refused as a deadlock only if it could never have been given a thread, short of a death.
9. If every request goes through one turnstile, one that's given back to it with `retry` succeeds in the end, so long as servers answer.
10. A program that imports the package can be released. If it has no claim of its own, its release proves none of the package's. If it has any, even an unrelated one, its release may prove many of them first.

## Other rules
- A reply that was made before its server died is still delivered, and there's no error as well.
- If a caller dies, a call of its that's still queued is withdrawn. One that has been given to a thread runs to its end, and its reply is dropped. Its one-way calls still run.
- An ordinary call may run beside a one-way call to the same object.
- A one-way call that's held behind an earlier one has no chain, and holds no thread. Once it has a thread, it's a request like any other.
- A request holds its pool threads on both sides of a dead server.
- A death notice may come anywhere among the other events that `next_event` gives.
- A watch can't be canceled. It lasts until its notice is received, and until then, watching the same object again does nothing.
- Choosing an unknown thread for notices is refused with `unknown_id`, any thread of a dead process with `dead_process`, and a living pool's thread with `pool_thread`.
- A pool never shrinks, and a thread only ends with its process.
- Any process that has an object's id may call it or watch it. Ids can be guessed, so a server that cares checks the request's `sender`.
- A call is queued if even one other request that it would wait for has a thread that can act, even where the waits form a ring. A call that has been queued is never failed or moved to avoid a deadlock.
- Every other refusal comes before `would_deadlock`, which uses no call id.
- Asking what holds up an unknown thread is refused with `unknown_id`, and a dead process's thread with `dead_process`.
