# Reviews

## 2027-01-09, at 229c158
I read the code and the claims, and ran the kernel from a caller in another project. I tried README.md's three programs, the demo, the model on longer runs with many one-way and urgent calls, and 48,000 drawn sets of requests that cross and are made again. I mixed `receive` with `next_event`, and timed wide pools, rings, restarts, watchers and the views at 10,000 to a million. I found no panic, no lost or repeated answer, no misrouted callback and no one-way call out of order.

### Bugs, worst first
**1. Requests that cross can be refused forever, and none of them ever succeeds.** Both inputs use README.md's loop from "When requests cross": events come from `next_event`, a refused server replies `busy`, a server passes a reply on, and a client that gets `busy` makes its request again. A, B and C are threads of the menu, and call in that order. The tuner, the player and the mixer have pools of one.

- *With urgent calls.* A calls the tuner, which calls the player. B and C each call the player urgently, which calls the tuner. The servers mark nothing.
  - After 10,000,000 events there were 5,000,000 refusals and no success. B and C take the player's thread in turn, and each is refused because of A, whose call never gets that thread.
  - Without the marks, all three succeed in 16 events. With sixteen clients, pools of four and every client's call urgent, 98 of 100 drawn sets hadn't finished after 200,000 events, against none without the marks.
- *With no marks.* A's request goes tuner, player, mixer. B's goes player, mixer, tuner, and C's goes mixer, tuner, player.
  - After 10,000,000 events there were 2,500,000 refusals and no success.
  - Of 3,000 drawn sets with five clients and five servers, 149 hadn't finished after 20,000 events.

The right answer is that every request succeeds. README.md said, with no condition, "that requests which cross all succeed in the end, if each that fails is made again", and the refusal exists so that the television doesn't hang for good. Each step does follow the tickets' rules. But the urgent ticket only lets *other* calls wait, and here the key presses never get through either. Taking the ready events in a random order, as tests/retries.tests does, nearly always gets the requests through, though 2 of those 100 urgent sets still hadn't finished. README.md now says that this can fail.

**2. `pool_view` makes a long queue take minutes.** The player has a pool of one, and 200,000 threads of the menu call it, as in the ticket's case 7. Before each call, the menu reads `pool_view(player).queued`, which is how a sender would keep a queue that has no limit in bounds.

That should take about a second at most. It's one count, the calls alone take 0.08 s, and README.md's list of what takes time doesn't have it. It took 154 s, and 28 s for 100,000 calls and 7 s for 50,000. Reading `held` before each of a million one-way calls to one object takes 0.1 s in all.

**3. A dead server's errors can come in the wrong order.** The player has a pool of one. C calls it, the player replies, and C takes the reply with `receive(C)`. A then calls it, and the player's thread takes that with `receive`. B calls urgently, C calls without the mark, and both are queued. The player is killed.

`next_event` should give B's error before C's, since NOTES.md says that it gives them "in the order that the calls would have started". It gave C's, A's and then B's. Without C's earlier call, it gives A's, B's and C's. Each still gets exactly one error.

### For the owner to decide
These are gaps that README.md or NOTES.md names, and that could hurt a user.
- **One unmarked key press undoes an urgent one, even on an object of its own.** In README.md's example, send `keys` an unmarked "volume" just before the urgent "mute". The mute then starts 202nd, after all 200 updates, which is what the ticket complained of. Should an urgent one-way call hurry the ones that it's held behind? That would keep their sending order. NOTES.md's open question only asks whether it should overtake them.
- **A call to a full pool takes time for the stuck threads that it would wait for.** If each of 10,000 busy servers calls the next, starting from the far end, that takes 2 s, and 9 s for 20,000. The deadlock ticket allows it.

## 2027-01-09, a second review, at d54861e
The code is the same as in the review above, so its bugs stand. I looked where it didn't: at shipping a program that imports the package, and at time and memory after a load has passed. I also wrote a separate model from the tickets, and compared it with the kernel on 3.2 million drawn operations, with deaths, restarts, bad ids, every refusal, the views and the two questions. They never differed. That covered every field of each event, but not the order in which `next_event` visits threads. README.md's example of a notice thread works, and its two figures for memory are about right.

### Bugs, worst first
**1. A program that uses the package can't be released, even README.md's own examples.** Make a project with `stet new app tool`, and delete its sample files in src/ and test/. Run `stet add DIR tv/callchain` there, put README.md's first program in src/main.stet, and run `stet release`.

That should write out/main. SPEC.md asks for "a package that other programs import", and the urgent ticket says that "a program that marks nothing needs no change". This program marks nothing, and it's released in 5 s with the package as it was before that ticket, at dda3974. So are the program from "When requests cross" and the demo. Now nothing is built, and after about 40 s the release ends with:

```text
release: FAILED: the claim at deps/tv.callchain/callchain.stet:264 isn't proved.
```
- The program from "When requests cross" fails in the same way. The one from "Urgent calls" fails at callchain.stet:85, and the demo, as a project of its own, fails at both.
- The first program also fails with `--fresh`, with an empty cache, and with this project's proofs/ copied into its own. So does `stet prove --thorough` there. In another caller, `stet prove deps` failed at callchain.stet:64.
- No claim is shown to be false: the prover says that its search reached its limit. `stet build` still works, and the program then prints what README.md says.
- `stet release` of the package itself passes, with all 351 claims proved, so this project's own checks don't show the bug.

**2. After one burst of calls has ended, every view of the chains stays slow.** The player has a pool of one. 200,000 threads of the menu call it, as in the ticket's case 7, and all get their replies, so no chain is left. The menu's main thread then makes a million calls, one at a time, and reads `chain_views()` during each. Every view has one chain of one call.

That should take as long as it does without the burst, which is 0.08 s. The views are the same, and README.md's list of what takes time has nothing about requests that have ended. It took 130 s. `describe_chains()` slows down as much.

**3. `pool_view` is slow even when nothing is queued.** This is like bug 2 of the review above, but needs no long queue, so check these inputs too when that one is fixed. The player has a pool of one.

- The player publishes 200,000 objects. For each in turn, the menu reads `pool_view(player).queued`, and sends one one-way call, which finishes before the next. Every count is 0. It took 54 s, against 0.02 s without the reads.
- The player is stuck in a call. 200,000 times, a client starts and calls it, `pool_view(player).queued` is read, and the client is killed. Every count is 1. It took 56 s, against 0.03 s.

Each should take well under a second, since it only reads one small count each time.

### For the owner to decide
- **An object keeps the memory of its longest queue for as long as its process lives.** Send 100,000 one-way calls of 32 bytes to each of 200 channels in turn, and let each burst finish before the next. With nothing queued or held, the program then has 1.6 GB in use, against 14 MB if every burst goes to one object. Chains do the same: 1,000 requests that each go 10,000 deep and end, with a call left waiting after each, peak at 970 MB. Keeping memory is how a warmed-up kernel allocates nothing, but README.md's limits only warn of a sender that outruns an object.
- **A thread can read a value from before its own updates.** The menu sends the volume "3", "4" and "5" as one-way calls, and then calls the same object to read it, with nothing marked urgent. They start in the order 3, read, 4, 5, with a pool of one or of four. NOTES.md allows this, but README.md doesn't warn of it, and the kernel has no way to wait for an object's one-way calls.
- **A sender can't tell which one-way calls a death lost.** The menu watches a recorder and sends it three timers. The first finishes, and the recorder is killed. The menu gets only the death notice, just as if all three had finished. NOTES.md says that they're dropped with no error.
