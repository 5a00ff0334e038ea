// How an object's one-way calls take turns. A call is unfinished from `send` until `finish`.

part of callchain

// Each object's oldest unfinished call has been let through, and no other has.
spec fn Core.one_way_calls_take_turns(self) -> Bool {
  @turns_are_exclusive() and @turns_are_used(none)
}

spec fn Core.turns_are_used(self, except: ObjectId?) -> Bool {
  every object: ObjectId {
    if @oldest_for(object) is not none and not @is_dead_object(object) and object != except {
      @is_let_through(object)
    }
  }
}

spec fn Core.dead_objects_hold_nothing(self) -> Bool {
  every number, object in @objects {
    if @is_dead_object(ObjectId(number)) { not object.one_way.is_turn_taken }
  }
}

spec fn Core.turns_are_exclusive(self) -> Bool {
  @only_the_oldest_runs()
    and @one_runs_at_a_time()
    and @only_the_oldest_is_queued()
    and @one_way_events_are_running()
}

spec fn Core.only_the_oldest_runs(self) -> Bool {
  every thread: ThreadId {
    if @one_way_call_of(thread) is some(call) { @oldest_for(call.object)?.id == call.id }
  }
}

spec fn Core.one_runs_at_a_time(self) -> Bool {
  every thread: ThreadId {
    every other: ThreadId {
      if @one_way_call_of(thread) is some(call) and other != thread {
        @one_way_call_of(other)?.object != call.object
      }
    }
  }
}

// A one-way call that's waiting for a thread is in the backlog once, and isn't running as well.
spec fn Core.only_the_oldest_is_queued(self) -> Bool {
  every process in @processes {
    backlog = process.pool.backlog.items()
    every j in 0..backlog.size {
      if backlog[j] is :one_way(request) {
        object = request.object
        identical(@oldest_for(object), some(request))
          and not @is_running_for(object)
          and every i in 0..j { not is_one_way_to(backlog[i], object) }
      }
    }
  }
}

// A `:one_way` event has the request as it was sent, and its thread counts as running it.
spec fn Core.one_way_events_are_running(self) -> Bool {
  every thread: ThreadId {
    if @event_of(thread) is some(:one_way(request)) {
      @one_way_call_of(thread)?.object == request.object
        and identical(@oldest_for(request.object), some(request))
    }
  }
}

// The one-way call that a thread has been given and hasn't finished, even if it's now waiting.
spec fn Core.one_way_call_of(self, thread: ThreadId) -> OpenCall? {
  chain = try (try @threads.get(Int(thread))).chain
  call = try (try @chains.get(Int(chain))).calls.first()
  if call.caller is none and call.server is :pooled(member) and member.thread == thread {
    call
  } else {
    none
  }
}

spec fn Core.oldest_for(self, object: ObjectId) -> Request? {
  (try @objects.get(Int(object))).one_way.turn_holder?.request
}

spec fn Core.is_running_for(self, object: ObjectId) -> Bool {
  any thread: ThreadId { @one_way_call_of(thread)?.object == object }
}

spec fn Core.is_let_through(self, object: ObjectId) -> Bool {
  @is_running_for(object)
    or (@owner_of(object) is some(owner)
      and any work in owner.pool.backlog.items() { is_one_way_to(work, object) })
}

spec fn is_one_way_to(work: Work, object: ObjectId) -> Bool {
  work is :one_way(request) and request.object == object
}

// An object's one-way calls that have been sent and haven't finished, in sending order.
spec fn Core.unfinished(self, object: ObjectId) -> [OneWayCall] {
  if @objects.get(Int(object)) is some(found) { found.one_way.unfinished() } else { [] }
}

// Each other object has the same unfinished calls, unless its process has died.
spec fn keeps_unfinished(before: Core, after: Core, except: ObjectId?) -> Bool {
  every number, object in before.objects {
    id = ObjectId(number)
    id == except
      or after.is_dead_object(id)
      or identical(after.unfinished(id), object.one_way.unfinished())
  }
}

// The rest is only for the helpers' claims, and for proofs.

// Whether the call that had an object's turn has ended, and the next has yet to be let through.
spec fn Core.is_between_turns(self, object: ObjectId) -> Bool {
  @turns_are_exclusive() and @turns_are_used(object) and not @is_let_through(object)
}

spec fn Core.can_pass_turn(self, object: ObjectId) -> Bool {
  @is_settled()
    and @is_between_turns(object)
    and @oldest_for(object) is not none
    and not @is_dead_object(object)
    and @held_calls_are_counted()
}

// An object has lost its oldest unfinished call, and the other objects have lost none.
spec fn drops_oldest(before: Core, after: Core, object: ObjectId) -> Bool {
  keeps_unfinished(before, after, object)
    and before.unfinished(object).size > 0
    and identical(after.unfinished(object), before.unfinished(object)[1..])
}

// The call that was held next for an object has been submitted to its pool, if there was one.
spec fn submits_next_held(before: Core, after: Core, object: ObjectId) -> Bool {
  owner = before.objects.get(Int(object))?.owner else return false
  if before.unfinished(object).get(1) is some(next) {
    submits(before, after, owner, :one_way(next.request), next.is_urgent)
  } else {
    identical(after.processes, before.processes) and keeps_spares(before, after)
  }
}

// Whether some work is an ordinary call, or else has its object's turn and is yet to use it.
spec fn Core.may_let_through(self, work: Work) -> Bool {
  @turns_are_exclusive()
    and if work is :one_way(request) {
      identical(@oldest_for(request.object), some(request)) and not @is_let_through(request.object)
    }
}

// Only this work has been let through, and nothing that had been is lost.
spec fn lets_through(before: Core, after: Core, work: Work?) -> Bool {
  after.turns_are_exclusive() and every object: ObjectId {
    after.is_let_through(object)
      == (before.is_let_through(object) or (work is some(new) and is_one_way_to(new, object)))
  }
}

// No thread has been given a one-way call, and only `ending` or a dead one has lost one.
spec fn keeps_one_way_calls(before: Core, after: Core, ending: ThreadId?) -> Bool {
  every thread: ThreadId {
    is_ended = is_dead_thread(thread, after.threads) or thread == ending
    after.one_way_call_of(thread) == (if is_ended { none } else { before.one_way_call_of(thread) })
      and if after.event_of(thread) is some(:one_way(_)) {
        identical(after.event_of(thread), before.event_of(thread))
      }
  }
}

// The thread whose one-way call is on top of a chain.
spec fn Core.one_way_thread_of(self, id: ChainId) -> ThreadId? {
  chain = try @chains.get(Int(id))
  if chain.calls.last()?.caller is none { chain.top_thread() } else { none }
}

// A helper that neither starts nor ends a one-way call leaves the turns in order.
proof fn turns_are_kept(before: Core, after: Core) {
  require before.is_settled()
    and before.one_way_calls_take_turns()
    and keeps_one_way_calls(before, after, none)
  require identical(after.objects, before.objects) and keeps_queues(before, after, none)
  require before.processes.size == after.processes.size
    and every number, process in after.processes {
      if process.is_alive { before.processes[number].is_alive }
    }

  require threads_die_with_processes(after.threads, after.processes) and after.is_consistent()
  require before.threads.size == after.threads.size
    and every number, thread in before.threads { after.threads[number].process == thread.process }
  claim after.one_way_calls_take_turns()

  prove every thread: ThreadId {
    if before.one_way_call_of(thread) is some(call) and is_dead_thread(thread, after.threads) {
      after.is_dead_object(call.object)
    }
  }

  prove after.only_the_oldest_is_queued()
}

// Adding a process, a thread or an object leaves the turns in order, as does looking for an event.
proof fn turns_are_untouched(before: Core, after: Core) {
  require before.one_way_calls_take_turns() and before.records_agree()
  require identical(after.chains, before.chains) and keeps_owners(before, after)
  require every thread: ThreadId {
    after.chain_with(thread) == before.chain_with(thread)
      and identical(after.event_of(thread), before.event_of(thread))
  }

  require every object: ObjectId {
    identical(after.oldest_for(object), before.oldest_for(object))
  }

  require keeps_processes(before, after, none) and every number, process in after.processes {
    identical(process.pool.backlog.items(), before.queued_work(ProcessId(number)))
  }

  claim after.one_way_calls_take_turns()

  prove every thread: ThreadId {
    after.one_way_call_of(thread) == before.one_way_call_of(thread)
  }

  // So each object has a call running just if it had one before.
  prove every object: ObjectId {
    after.is_running_for(object) == before.is_running_for(object)
  }

  // These are the two rules that ask that. Stating them keeps an importer's search short.
  prove after.only_the_oldest_is_queued(), after.turns_are_used(none)
}

proof fn turn_has_ended(before: Core, after: Core, thread: ThreadId, object: ObjectId) {
  require before.one_way_calls_take_turns() and before.one_way_call_of(thread)?.object == object
  require keeps_one_way_calls(before, after, thread) and before.event_of(thread) is none
  require every other: ThreadId {
    if is_dead_thread(other, after.threads) { before.one_way_call_of(other) is none }
  }

  require identical(after.objects, before.objects) and identical(after.processes, before.processes)
  claim after.is_between_turns(object)
}

// Each thread's one-way call is as it was, except that this one has been given this work.
proof fn work_is_let_through(before: Core, after: Core, thread: ThreadId, work: Work) {
  require before.may_let_through(work) and before.one_way_call_of(thread) is none
  require identical(after.processes, before.processes) and identical(after.objects, before.objects)
  require before.is_consistent()
  require every other: ThreadId {
    other == thread
      or (after.one_way_call_of(other) == before.one_way_call_of(other)
        and identical(after.event_of(other), before.event_of(other)))
  }

  require if work is :one_way(sent) {
    after.one_way_call_of(thread) is some(call)
      and call.object == sent.object
      and call.id == sent.id
      and after.event_of(thread) is some(:one_way(request))
      and identical(request, sent)
  } else {
    after.one_way_call_of(thread) is none and after.event_of(thread) is not some(:one_way(_))
  }

  claim lets_through(before, after, work)

  prove after.only_the_oldest_is_queued()
}
