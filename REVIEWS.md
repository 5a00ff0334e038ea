# Reviews

## 2027-01-09, at 229c158
I read the code and the claims, and ran the kernel from a caller in another project. I tried README.md's three programs, the demo, the model on longer runs with many one-way and urgent calls, and 48,000 drawn sets of requests that cross and are made again. I mixed `receive` with `next_event`, and timed wide pools, rings, restarts, watchers and the views at 10,000 to a million. I found no panic, no lost or repeated answer, no misrouted callback and no one-way call out of order.

### Bugs, worst first
**1. Requests that cross can be refused forever, and none of them ever succeeds.** Both inputs use README.md's loop from "When requests cross": events come from `next_event`, a refused server replies `busy`, a server passes a reply on, and a client that gets `busy` makes its request again. A, B and C are threads of the menu, and call in that order. The tuner, the player and the mixer have pools of one.

- *With urgent calls.* A calls the tuner, which calls the player. B and C each call the player urgently, which calls the tuner. The servers mark nothing.
  - After 10,000,000 events there were 5,000,000 refusals and no success. B and C take the player's thread in turn, and each is refused because of A, whose call never gets that thread.
  - Without the marks, all three succeed in 16 events. With sixteen clients, pools of four and every client's call urgent, 98 of 100 drawn sets hadn't finished after 200,000 events, against none without the marks.
- *With no marks.* A's request goes tuner, player, mixer. B's goes player, mixer, tuner, and C's goes mixer, tuner, player.
  - After 10,000,000 events there were 2,500,000 refusals and no success.
  - Of 3,000 drawn sets with five clients and five servers, 149 hadn't finished after 20,000 events.

The right answer is that every request succeeds. README.md said, with no condition, "that requests which cross all succeed in the end, if each that fails is made again", and the refusal exists so that the television doesn't hang for good. Each step does follow the tickets' rules. But the urgent ticket only lets *other* calls wait, and here the key presses never get through either. Taking the ready events in a random order, as tests/retries.tests does, nearly always gets the requests through, though 2 of those 100 urgent sets still hadn't finished. README.md now says that this can fail.

**2. `pool_view` makes a long queue take minutes.** The player has a pool of one, and 200,000 threads of the menu call it, as in the ticket's case 7. Before each call, the menu reads `pool_view(player).queued`, which is how a sender would keep a queue that has no limit in bounds.

That should take about a second at most. It's one count, the calls alone take 0.08 s, and README.md's list of what takes time doesn't have it. It took 154 s, and 28 s for 100,000 calls and 7 s for 50,000. Reading `held` before each of a million one-way calls to one object takes 0.1 s in all.

**3. A dead server's errors can come in the wrong order.** The player has a pool of one. C calls it, the player replies, and C takes the reply with `receive(C)`. A then calls it, and the player's thread takes that with `receive`. B calls urgently, C calls without the mark, and both are queued. The player is killed.

`next_event` should give B's error before C's, since NOTES.md says that it gives them "in the order that the calls would have started". It gave C's, A's and then B's. Without C's earlier call, it gives A's, B's and C's. Each still gets exactly one error.

### For the owner to decide
These are gaps that README.md or NOTES.md names, and that could hurt a user.
- **One unmarked key press undoes an urgent one, even on an object of its own.** In README.md's example, send `keys` an unmarked "volume" just before the urgent "mute". The mute then starts 202nd, after all 200 updates, which is what the ticket complained of. Should an urgent one-way call hurry the ones that it's held behind? That would keep their sending order. NOTES.md's open question only asks whether it should overtake them.
- **A call to a full pool takes time for the stuck threads that it would wait for.** If each of 10,000 busy servers calls the next, starting from the far end, that takes 2 s, and 9 s for 20,000. The deadlock ticket allows it.
