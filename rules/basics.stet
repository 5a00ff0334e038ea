// The terms that all of the rules use. Nothing in this folder is compiled.
//
// Each file begins with the terms that the public claims use. A `keeps_…` compares two states, and
// its third argument, if it has one, is what may have changed.

part of callchain

// An id that was never given out is neither live nor dead.
spec fn Core.is_live_thread(self, id: ThreadId) -> Bool {
  @threads.get(Int(id)) is some(thread) and thread.state is not :dead
}

spec fn is_dead_thread(thread: ThreadId, threads: [Thread]) -> Bool {
  threads.get(Int(thread))?.state is some(:dead)
}

spec fn Core.is_live_process(self, id: ProcessId) -> Bool {
  @processes.get(Int(id))?.is_alive == true
}

spec fn Core.is_dead_process(self, id: ProcessId) -> Bool {
  @processes.get(Int(id))?.is_alive == false
}

// An object dies with its process.
spec fn Core.is_dead_object(self, object: ObjectId) -> Bool { @owner_of(object)?.is_alive == false }

spec fn Core.can_act(self, thread: ThreadId) -> Bool {
  @threads.get(Int(thread))?.state is some(:running | :ready(_))
}

spec fn Core.is_waiting(self, thread: ThreadId) -> Bool {
  @threads.get(Int(thread))?.state is some(:waiting | :queued(_))
}

// Whether a thread of this process is running, outside any call.
spec fn Core.is_free_in(self, id: ThreadId, process: ProcessId) -> Bool {
  @threads.get(Int(id)) is some(thread)
    and thread.process == process
    and thread.state is :running
    and thread.chain is none
}

spec fn belongs_to(id: ThreadId, process: Int, threads: [Thread]) -> Bool {
  threads.get(Int(id)) is some(thread) and Int(thread.process) == process
}

spec fn Core.owner_of(self, object: ObjectId) -> Process? {
  @processes.get(Int((try @objects.get(Int(object))).owner))
}

spec fn is_owned_by(id: ObjectId, process: Int, objects: [Object]) -> Bool {
  objects.get(Int(id)) is some(object) and Int(object.owner) == process
}

// Whether the caller is running, and the object's process is alive.
spec fn Core.can_reach(self, caller: ThreadId, object: ObjectId) -> Bool {
  owner = @objects.get(Int(object))?.owner else return false
  @threads.get(Int(caller))?.state is some(:running)
    and @processes.get(Int(owner))?.is_alive == true
}

spec fn Core.chain_with(self, thread: ThreadId) -> ChainId? {
  (try @threads.get(Int(thread))).chain
}

spec fn Core.top_call(self, chain: ChainId) -> OpenCall? {
  (try @chains.get(Int(chain))).calls.last()
}

// The call that a running thread has to reply to or finish next.
spec fn Core.call_run_by(self, id: ThreadId) -> OpenCall? {
  thread = try @threads.get(Int(id))
  if thread.state is :running { @top_call(try thread.chain) } else { none }
}

// No other process has died or come back to life.
spec fn keeps_processes(before: Core, after: Core, killed: ProcessId?) -> Bool {
  every number, process in before.processes {
    killed == ProcessId(number)
      or (after.processes.get(number) is some(now) and now.is_alive == process.is_alive)
  }
}

spec fn keeps_limits(before: Core, after: Core) -> Bool {
  every number, process in before.processes {
    after.processes.get(number) is some(now)
      and (not now.is_alive or now.pool.limit == process.pool.limit)
  }
}

spec fn keeps_owners(before: Core, after: Core) -> Bool {
  every number, object in before.objects { after.objects.get(number)?.owner == object.owner }
}
