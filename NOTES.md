# Notes

## Open questions
There are none. README.md gives the kernel's limits.

## Rules that must always hold
1. A callback into a process that's waiting in the same request runs on the thread that's waiting, and never needs a spare one, whichever processes have died. So a request that runs alone never waits for a thread.
2. One-way calls to an object run one at a time, in the order they were sent, even if some are urgent.
3. A call gets one answer, and it goes to the thread that made it. If the server dies first, that answer is exactly one error, which comes as soon as no call is open above it.
4. A pool never grows past its limit or while it has an idle thread, and no call is queued while a thread could take it.
5. A payload arrives as it was sent, and is copied once.
6. A process that watches an object gets exactly one notice once the object's process has died, however often it changes the thread that it has chosen for notices. The notice goes to that thread alone, when it's outside any call and after any answer of its own.
7. The view shows every chain, whole. A death never splits one, even if a one-way call began it.
8. No request ever deadlocks. Every waiting thread is held up by some thread that can act, whoever dies.
9. A call is refused as a deadlock only if it could never have been given a thread, short of a death.
10. A pool's thread never takes other work while an urgent call is queued for it.
11. If nothing is marked urgent, every answer is what it would be in a kernel with no urgent calls.
12. A program that imports the package can be released, and proves none of the package's claims unless it has a claim of its own about a `Kernel`.
13. If every request goes through one turnstile, one that's given back to it with `retry` succeeds in the end, so long as servers answer.
14. When a process dies, the errors for its queued calls are all ready at once, and `next_event` gives them in the order that the calls would have started, whatever their callers did before.

## Other rules
- A reply that was made before its server died is still delivered, and there's no error as well.
- If a caller dies, a call of its that's still queued is withdrawn. One that has been given to a thread runs to its end, and its reply is dropped.
- One-way calls still run if their sender dies. If the object's process dies they're dropped, and the sender gets no error.
- An ordinary call may overtake one-way calls that were sent to the same object before it, and may run beside one.
- Urgent calls start in the order they were queued, and then the rest do. A one-way call joins the queue when the one before it finishes, and until then it's held, and doesn't count as queued.
- An urgent one-way call keeps its mark while it's held, and never overtakes or hurries the calls that it's held behind. When its turn comes it goes behind the urgent calls that are already queued, and ahead of the rest, even for the thread that has just finished.
- `next_event` gives calls, replies and errors in the order that they became ready. A death notice may come anywhere among them.
- Reading a pool's counts takes no time for the number of calls, objects or dead callers, and no view takes time for requests that have ended.
- A pool never shrinks, and a thread only ends with its process.
- Any process that has an object's id may call it or watch it. Ids can be guessed, so a server that cares checks the request's `sender`.
- A watch can't be canceled. It lasts until its notice is received, and until then, watching the same object again does nothing.
- Choosing an unknown thread for notices is refused with `unknown_id`, any thread of a dead process with `dead_process`, and a living pool's thread with `pool_thread`.
- A request holds its pool threads on both sides of a dead server. A one-way call holds nothing until it has a thread, and is then a request like any other.
- A call is queued if even one other request that it would wait for has a thread that can act, even where the waits form a ring. A call that has been queued is never failed or moved to avoid a deadlock.
- Every other refusal comes before `would_deadlock`, which uses no call id.
- Asking why a call would deadlock gets any other refusal that the call would get. Asking what holds up an unknown thread is refused with `unknown_id`, and a dead process's thread with `dead_process`.
