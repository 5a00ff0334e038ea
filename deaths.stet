// Killing a process, and unwinding the chains that it was in.

part of callchain

// Ends a process at once, whatever its threads are doing. Each call that's waiting on it, whether
// running or queued, ends in one `:server_died` as soon as no call is open above it in its chain.
pub fn Kernel.kill(edit self, process: ProcessId) fails Refusal {
  claim never panics
  claim terminates
  claim if fails { identical(self, old self) }
  claim succeeds == (old @core).is_live_process(process)
  claim keeps_processes(old @core, @core, process)
  claim if succeeds { @core.processes[Int(process)].is_alive == false }

  // Each call of a living thread's that was waiting on it has its error, or a call above it.
  claim gives_or_defers_errors(old @core, @core)

  // The queued calls' errors come in the order that those calls would have started.
  claim if succeeds { @core.has_errors_in_order((old @core).queued_work(process)) }

  @core.check_alive(process)
  @core.drop_watches(process)
  objects = @core.stop(process)
  @core.kill_objects(objects)
  proof errors_are_given_or_deferred(old @core, @core)
}

// Kills a process's threads and fails the calls to it, and returns its objects.
fn Core.stop(edit self, process: ProcessId) -> List<ObjectId> {
  proved require @is_valid() and @is_live_process(process) and @withdrawn_calls_are_counted()
  claim @is_dead_process(process) and result == (old @processes)[Int(process)].objects
  claim @has_errors_in_order((old self).queued_work(process))
  claim @is_valid() and @withdrawn_calls_are_counted() and only_stops(old self, self, process)

  edit dying = @process(process)
  dying.is_alive = false
  pool = replace(edit dying.pool, Pool.new(0))
  objects = dying.objects.take()
  threads = [dying.main_thread] + dying.added_threads.take() + pool.threads

  @kill_threads(threads, proof_only(process))
  proof backlog_splits(self, (old @processes)[Int(process)].pool.backlog, Int(process))
  @fail_backlog(pool.backlog.urgent, proof_only(process))
  spec halfway = self
  @fail_backlog(pool.backlog.normal, proof_only(process))
  proof urgent_errors_come_first(halfway, self, (old @processes)[Int(process)].pool.backlog)
  proof other_pools_stay_used(old self, self, process)
  proof turns_are_kept(old self, self)
  objects
}

// Drops the one-way calls to a dead process's objects, and tells those who watch them.
fn Core.kill_objects(edit self, objects: [ObjectId]) {
  proved require @is_valid() and watches_agree(@processes, @objects, none)
  proved require every object in objects { @is_dead_object(object) }
  claim tells_watchers(old self, self, objects)
  claim @is_valid() and only_clears(old self, self, objects)

  for at, object in objects {
    invariant tells_watchers(old self, self, objects[..at])

    @object(object).one_way = OneWayQueue.new()
    @notify_watchers(object)
  }
}

fn Core.kill_threads(edit self, threads: [ThreadId], process: ProofOnly<ProcessId>) {
  proved require @is_unwound() and @is_dying_process(process) and @withdrawn_calls_are_counted()
  proved require every thread in threads {
    belongs_to(thread, Int(process), @threads) and @is_in_backlog_if_queued(thread)
  }

  claim @is_unwound() and only_kills(old self, self, threads)

  for at, thread in threads {
    // The package's own proof can work most of this out, but an importer's release can't.
    invariant @is_unwound() and only_kills(old self, self, threads[..at])

    @kill_thread(thread)
  }
}

// Fails the calls that were queued for a dying process, in the order that they would have started.
fn Core.fail_backlog(edit self, backlog: Deque<Work>, process: ProofOnly<ProcessId>) {
  proved require @is_unwound() and @is_dying_process(process)
  proved require @is_backlog(backlog.items(), Int(process))
  claim clears_queued_calls(old self, self, backlog.items())
  claim fails_in_order(old self, self, backlog.items())
  claim @is_unwound() and only_unwinds(old self, self, [])

  for at, work in backlog {
    // Failing one call leaves the later ones queued, since each is in a chain of its own.
    invariant every later in at..backlog.size {
      @is_queued_for(backlog.items()[later], Int(process))
    }

    // Each error goes behind those that were given before it.
    invariant fails_in_order(old self, self, backlog.items()[..at])

    spec earlier = self
    @fail_queued(work, process)
    proof next_error_goes_last(old self, earlier, self, backlog.items(), at)
  }
}

// Kills one thread, and unwinds the chain that it was in.
fn Core.kill_thread(edit self, thread: ThreadId) {
  proved require @can_kill(thread)
  claim @is_unwound() and only_kills(old self, self, [thread])

  chain = @mark_dead(thread) else return

  // A queued call is withdrawn. Its place in the pool's backlog stays, and is skipped in its turn.
  top = @chains[chain].top()
  if top.caller == thread and top.server is :queued { @end_call(chain, none) }
  @unwind(chain)
}

// Marks a thread and the calls that it was running as dead. Returns the chain that it was in.
fn Core.mark_dead(edit self, thread: ThreadId) -> ChainId? {
  proved require @can_kill(thread)
  claim @is_unwound_except(result, thread) and only_kills(old self, self, [thread])

  @set_dead(thread)
  chain = try @thread(thread).chain.take()
  @chains[chain].lose_member(thread)

  prove threads_are_recorded(@threads, @chains)
  prove members_are_waiting(@threads, @chains)
  prove calls_are_with_their_owners(@chains, @objects)
  prove @dead_calls_have_dead_owners()
  chain
}

// A queued call counts as withdrawn from the moment that its caller is dead.
fn Core.set_dead(edit self, thread: ThreadId) {
  proved require @can_kill(thread)
  claim never panics
  claim @withdrawn_calls_are_counted()
  claim identical(@threads, (old @threads).with_item_at(Int(thread), Thread {
    ..(old @threads)[Int(thread)],
    state: :dead,
  }))

  if @thread(thread).state is :queued(request) {
    @process(@object(request.object).owner).withdrawn_calls += 1
  }

  @thread(thread).state = :dead
  proof death_withdraws_one_call(old self, @threads, thread)
}

// Gives a queued call's caller its error. A one-way call, or a dead caller's, is just dropped.
fn Core.fail_queued(edit self, work: Work, process: ProofOnly<ProcessId>) {
  proved require @is_unwound() and @is_dying_process(process) and @is_queued_for(work, Int(process))
  claim if work is :call(caller) and @is_live_thread(caller) {
    queued_call(caller, @threads, @chains) is none and is_failed_last(old self, self, caller)
  }

  claim keeps_queued_calls(old self, self, work.caller())
  claim @is_unwound() and only_unwinds(old self, self, [])

  :call(caller) = work else return
  if @is_dead(caller) { return }
  @thread(caller).state = :waiting
  chain = @chain_of(caller)
  @chains[chain].lose_queued_server()
  @unwind(chain)
}

// Ends the calls to dead servers that are on top of a chain, and gives a living caller its error.
//
// Those further down have to wait. An error lets its caller run, and if that happened below an open
// call, two threads of one request would be running, and could each need the other for a callback.
fn Core.unwind(edit self, chain: ChainId) {
  proved require @is_consistent() and 0 <= Int(chain) < @chains.size
  proved require no_error_is_due(@chains, chain) and no_call_is_abandoned(@chains, none)
  claim if (old self).caller_due_error(chain) is some(caller) {
    is_failed_last(old self, self, caller)
  }

  claim keeps_queued_calls(old self, self, none) and keeps_spares(old self, self)
  claim @is_unwound() and only_unwinds(old self, self, [])

  while @chains[chain].has_error_due() {
    invariant @is_consistent() and no_error_is_due(@chains, chain)
    invariant no_call_is_abandoned(@chains, none) and keeps_spares(old self, self)
    invariant if (old self).caller_due_error(chain) is some(caller) {
      if @chains[chain].has_error_due() {
        identical(self, old self)
      } else {
        is_failed_last(old self, self, caller)
      }
    }

    decreases @chains[chain].calls.size

    call = @chains[chain].top()
    has_caller = call.caller is some(caller) and not @is_dead(caller)
    @end_call(chain, if has_caller { Event.server_died(call.id) } else { none })
  }
}

inline fn Core.is_dead(self, thread: ThreadId) -> Bool { @thread(thread).state is :dead }
