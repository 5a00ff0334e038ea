# Notes

## Open questions
- **Should a death notice reach a process whose main thread is always in a call?** Here it doesn't. A notice comes after the main thread's answer, so a menu that makes its next call as soon as it has each reply never hears, unless it calls `receive` in between. The other choices are to send notices to the pool, which a menu may not have, or to a thread that's waiting, which then couldn't make calls about them.
- **Should the kernel detect two requests that deadlock?** Say that one request holds the menu's only pool thread and another holds the tuner's. If each then calls the other process, both wait forever. Here the views show them as queued, and killing a process ends the wait. The other choice is to refuse the call that closes the cycle.
- **Should queues have a limit?** The spec bounds only the pool, so queued calls and their payloads are limited only by memory. A sender that outruns an object for long enough will use it up: a million one-way calls of 32 bytes take about 90 MB.
- **Should a dead process's ids be reused?** Here they never are, so a stale id is always refused, and each restart leaves about 500 bytes for as long as the kernel lasts. The other choice is to reuse the records, with a generation number in each id.

## Rules that must always hold
1. A callback into a process that's waiting in the same request runs on the thread that's waiting, and never needs a spare one, whichever processes have died. So a request that runs alone never deadlocks.
2. One-way calls to an object run one at a time, in the order they were sent.
3. A call gets one answer, and it goes to the thread that made it. If the server dies first, that answer is exactly one error, which comes as soon as no call is open above it.
4. A pool never grows past its limit or while it has an idle thread, and no call is queued while a thread could take it.
5. A payload arrives as it was sent, and is copied once.
6. A process that watches an object gets exactly one notice once the object's process has died, when its main thread is outside any call.
7. The view shows every chain, whole. A death never splits one, even if a one-way call began it.

## Other rules
- A reply that was made before its server died is still delivered, and there's no error as well.
- If a caller dies, a call of its that's still queued is withdrawn. One that has been given to a thread runs to its end, and its reply is dropped.
- One-way calls still run if their sender dies. If the object's process dies they're dropped, and the sender gets no error.
- An ordinary call may overtake one-way calls that were sent to the same object before it, and may run beside one.
- Queued work starts oldest first. A one-way call joins that queue when the one before it finishes.
- A pool never shrinks, and a thread only ends with its process.
- Any process that has an object's id may call it or watch it. Ids can be guessed, so a server that cares checks the request's `sender`.
- A watch can't be canceled. It lasts until its notice is received, and until then, watching the same object again does nothing.
- A dead process leaves a small record for itself and each of its threads and objects, for as long as the kernel lasts.
