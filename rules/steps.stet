// What holds between the steps of an operation, and what those steps leave alone.
//
// A helper's clauses say what it needs, and then what it does. Its last claim says what holds
// afterwards, and uses an `only_…` from this file for all that it leaves alone.

part of callchain

// What holds between operations.
spec fn Core.is_valid(self) -> Bool { @is_settled() and @one_way_calls_take_turns() }

// What holds between the steps of a death.
spec fn Core.is_unwound(self) -> Bool {
  @is_consistent() and no_error_is_due(@chains, none) and no_call_is_abandoned(@chains, none)
}

// The same, apart from the chain that a thread has just died in, if it was in one. That chain may
// have an error due, and its top call may be a queued one of that thread's.
spec fn Core.is_unwound_except(self, chain: ChainId?, dead: ThreadId) -> Bool {
  @is_consistent()
    and no_error_is_due(@chains, chain)
    and no_call_is_abandoned(@chains, chain)
    and if chain is some(id) {
      @top_call(id) is some(top) and (top.caller == dead or no_call_is_abandoned(@chains, none))
    }
}

// No thread has been added, come back to life or lost an event, and only these have died.
spec fn keeps_threads(before: Core, after: Core, killed: [ThreadId]) -> Bool {
  keeps_events(before, after, none)
    and before.threads.size == after.threads.size
    and every number, thread in before.threads {
      after.threads[number].process == thread.process
        and (after.threads[number].state is :dead)
          == (thread.state is :dead or killed.has(ThreadId(number)))
    }
}

// No process has died, no event is lost, no request has been queued, and no call has opened or had
// a reply. That's so of most steps.
spec fn only_does_routine_work(before: Core, after: Core) -> Bool {
  keeps_processes(before, after, none)
    and keeps_events(before, after, none)
    and adds_no_waits(before, after)
    and ends_calls_once(before, after, none)
}

// These threads have died and calls have had their errors, but no thread has been given work.
spec fn only_unwinds(before: Core, after: Core, killed: [ThreadId]) -> Bool {
  only_does_routine_work(before, after)
    and keeps_threads(before, after, killed)
    and keeps_one_way_calls(before, after, none)
    and keeps_serving(before, after, none)
}

// One process has died, and the others have their queues and their pools as before.
spec fn only_stops(before: Core, after: Core, killed: ProcessId) -> Bool {
  keeps_processes(before, after, killed)
    and keeps_events(before, after, none)
    and adds_no_waits(before, after)
    and ends_calls_once(before, after, none)
    and keeps_limits(before, after)
    and keeps_queues(before, after, none)
    and if before.pool_threads_are_used(none) { after.pool_threads_are_used(none) }
}

// These objects have lost their one-way calls. Otherwise only death notices have changed.
spec fn only_clears(before: Core, after: Core, cleared: [ObjectId]) -> Bool {
  only_does_routine_work(before, after)
    and identical(after.threads, before.threads)
    and identical(after.chains, before.chains)
    and before.objects.size == after.objects.size
    and every number, object in before.objects {
      now = after.objects[number]
      now.owner == object.owner
        and if cleared.has(ObjectId(number)) {
          not now.one_way.is_turn_taken
        } else {
          identical(now.one_way, object.one_way)
        }
    }
}
