// Making calls, routing them to threads, and answering them.

part of callchain

// Calls an object, and leaves the thread waiting for its answer.
//
// If a thread of the object's process is waiting in the same chain, it gets the call. That includes
// the caller itself, if the object is in its own process. Otherwise the call goes to the pool.
pub fn Kernel.call(
  edit self,
  thread: ThreadId,
  object: ObjectId,
  code: u32,
  payload: [u8],
) -> CallId fails Refusal {
  claim if fails { identical(self, old self) }

  // A callback is accepted whatever state the pool is in, and goes straight to the waiting thread.
  claim if (old @core).member_for(thread, object) is some(waiting) {
    succeeds == (old @core).is_running_and_alive(thread, object)
      and identical(@core.processes, old @core.processes)
      and @core.threads.size == old @core.threads.size
      and if succeeds { @core.has_call_ready(waiting, result, payload) }
  }

  // That goes for the caller and for each thread that's waiting for it, whatever the chain records.
  claim every target: ThreadId {
    if (old @core).can_call_back(thread, object, target) {
      succeeds
        and @core.has_call_ready(target, result, payload)
        and (target == thread or (old @core).threads[Int(target)].state is :waiting)
        and identical(@core.processes, old @core.processes)
        and @core.threads.size == old @core.threads.size
    }
  }

  // It opens this call and no other.
  claim if succeeds {
    @core.is_open(made_call(thread, result, object))
      and ends_calls_once(old @core, @core, made_call(thread, result, object))
  }

  // Any other call to a living object is accepted if its process has a pool.
  spec is_possible = (old @core).is_running_and_alive(thread, object)

  claim if succeeds {
    is_possible and result == old @core.next_call and result < @core.next_call
  }

  claim if is_possible and (old @core).owner_of(object)?.pool.limit != 0 { succeeds }

  @core.check_running(thread)
  owner = @core.live_owner(object)
  waiting = @core.waiting_member(thread, owner)
  prove every target: ThreadId {
    if @core.can_call_back(thread, object, target) {
      waiting?.thread == target
        and (target == thread or @core.threads[Int(target)].state is :waiting)
    }
  }

  if waiting is none and @core.process(owner).pool.limit == 0 { fail Refusal.no_pool }

  request = @core.new_request(thread, object, code, payload)
  id = request.id
  if waiting is some(member) {
    @core.call_back(thread, member, request)
    proof turns_are_kept(old @core, @core)
  } else {
    @core.call_pool(thread, owner, request)
  }

  id
}

// Sends a one-way call, which has no answer, and lets the thread carry on. It runs on the pool,
// once the one-way calls that were sent to the same object before it have finished.
pub fn Kernel.send(
  edit self,
  thread: ThreadId,
  object: ObjectId,
  code: u32,
  payload: [u8],
) -> ignorable CallId fails Refusal {
  claim if fails { identical(self, old self) }
  claim succeeds
    == ((old @core).is_running_and_alive(thread, object)
      and (old @core).owner_of(object)?.pool.limit != 0)
  claim if succeeds { result == old @core.next_call and result < @core.next_call }

  // The call goes after all of its object's unfinished ones.
  spec earlier = (old @core).unfinished(object)

  claim keeps_unfinished(old @core, @core, object)
  claim if succeeds {
    @core.unfinished(object).last() is some(work)
      and identical(@core.unfinished(object), earlier + [work])
      and work.request.id == result
      and work.request.code == code
      and work.request.payload == payload
  }

  @core.check_running(thread)
  owner = @core.live_owner(object)
  if @core.process(owner).pool.limit == 0 { fail Refusal.no_pool }

  request = @core.new_request(thread, object, code, payload)
  id = request.id
  if @core.object(object).one_way.admit(Work { caller: none, request }) is some(work) {
    @core.submit(owner, work)
  }

  id
}

// Answers the call that the thread is running. If its caller has died, the reply is dropped.
pub fn Kernel.reply(edit self, thread: ThreadId, code: u32, payload: [u8]) fails Refusal {
  claim if fails { identical(self, old self) }

  // It ends the call that the thread was running, and a living caller gets the reply as it was
  // sent.
  spec running = (old @core).call_run_by(thread)

  claim succeeds == (running?.caller is not none)
  claim if succeeds { ends_calls_once(old @core, @core, running) }
  claim if running is some(answered)
      and answered.caller is some(caller)
      and @core.is_living(caller) {
    @core.event_of(caller) is some(:reply(reply))
      and reply.call == answered.id
      and reply.code == code
      and reply.payload == payload
      and not @core.waits_for(caller, answered.id)
  }

  @core.check_running(thread)
  chain = @core.thread(thread).chain else fail Refusal.nothing_to_reply
  call = @core.chains[chain].top()
  caller = call.caller else fail Refusal.nothing_to_reply

  @core.end_call(
    chain,
    if @core.is_dead(caller) { none } else { Event.reply(Reply { call: call.id, code, payload }) },
  )
  proof turns_are_kept(old @core, @core)
  spec replied = @core
  if call.server is :called_back(member) {
    @core.unwind(chain, member.joined)  // This callback may have been holding an error back.
    proof turns_are_kept(old @core, @core)
  } else {
    @core.return_to_pool(thread)
  }

  proof calls_still_end_once(old @core, replied, @core, running)
}

// Ends the one-way call that the thread is running, so that its object's next one can start.
pub fn Kernel.finish(edit self, thread: ThreadId) fails Refusal {
  claim if fails { identical(self, old self) }

  // The call that it ends is the oldest of its object's unfinished ones.
  spec running = (old @core).call_run_by(thread)

  claim succeeds == (running is some(call) and call.caller is none)
  claim keeps_unfinished(old @core, @core, running?.object)
  claim if succeeds and running is some(call) {
    (old @core).unfinished(call.object).first()?.request.id == call.id
      and identical(@core.unfinished(call.object), (old @core).unfinished(call.object)[1..])
  }

  @core.check_running(thread)
  chain = @core.thread(thread).chain else fail Refusal.nothing_to_finish
  OpenCall { caller, object, .. } = @core.chains[chain].top()
  if caller is not none { fail Refusal.nothing_to_finish }

  prove @core.one_way_call_of(thread)?.object == object and not @core.has_died(object)
  prove @core.unfinished(object).first()?.request.id == running?.id
  @core.end_call(chain, none)
  proof turn_has_ended(old @core, @core, thread, object)

  // The thread goes back first, so that the next call can use it instead of growing the pool. That
  // call queues behind any other work, so a flood for one object can't starve the rest.
  spec ended = @core
  @core.return_to_pool(thread)
  proof calls_still_end_once(old @core, ended, @core, none)
  spec returned = @core
  @core.pass_turn(object)
  proof calls_still_end_once(old @core, returned, @core, none)
}

fn Core.live_owner(self, object: ObjectId) -> ProcessId {
  @check_object(object)
  owner = @object(object).owner
  @check_alive(owner)
  owner
}

// Returns the thread of a process that will be waiting in the caller's chain once it has called.
fn Core.waiting_member(self, caller: ThreadId, process: ProcessId) -> Member? {
  if @thread(caller).chain is some(chain) { return @chains[chain].member_in(process) }
  if @thread(caller).process == process { @as_member(caller, @next_call) } else { none }
}

fn Core.as_member(self, thread: ThreadId, joined: CallId) -> Member {
  Member { process: @thread(thread).process, thread, joined }
}

// This is a request's one copy of its payload. From here to the receiver, it's only moved.
fn Core.new_request(
  edit self,
  thread: ThreadId,
  object: ObjectId,
  code: u32,
  payload: [u8],
) -> Request {
  id = @next_call
  @next_call += 1
  Request { id, sender: @thread(thread).process, object, code, payload }
}

fn Core.chain_of(self, caller: ThreadId) -> ChainId {
  @thread(caller).chain else panic("a waiting caller is in a chain")
}

fn Core.new_chain(edit self) -> ChainId {
  if @empty_chains.pop() is some(chain) { return chain }
  @chains.push(Chain.new())
  ChainId.at(@chains, @chains.size - 1)
}

fn Core.call_back(edit self, caller: ThreadId, member: Member, take request: Request) {
  proved require @is_settled() and @can_open(caller, request.id)
  proved require @is_member_for(member, caller, request)
  claim @is_settled() and keeps_threads(old self, self)
  claim ends_calls_once(old self, self, made_call(caller, request.id, request.object))
  claim @is_open(made_call(caller, request.id, request.object))
  claim keeps_one_way_calls(old self, self, none)
  claim @has_call_ready(member.thread, request.id, request.payload)

  @open_call(caller, OpenCall {
    id: request.id,
    object: request.object,
    caller,
    server: :called_back(member),
  })

  @deliver(member.thread, :call(request))
}

fn Core.call_pool(edit self, caller: ThreadId, owner: ProcessId, take request: Request) {
  spec call = made_call(caller, (old request).id, (old request).object)

  proved require @is_settled() and @one_way_calls_take_turns() and @can_open(caller, request.id)
  proved require @has_no_member_for(caller, request.object)
  proved require @objects[Int(request.object)].owner == owner and not @has_died(request.object)
  claim @is_settled() and @one_way_calls_take_turns()
  claim keeps_events(old self, self, none) and keeps_lives(old self, self, none)
  claim ends_calls_once(old self, self, call) and @is_open(call)

  @queue_call(caller, request.id, request.object)
  spec queued = self
  prove @is_open(call)
  @submit(owner, Work { caller, request })
  proof calls_still_end_once(old self, queued, self, call)
  prove not @is_gone(caller) and not @has_died(call.object)
}

fn Core.queue_call(edit self, caller: ThreadId, id: CallId, object: ObjectId) {
  proved require @is_settled() and @can_open(caller, id) and @has_no_member_for(caller, object)
  claim @is_settled_except(caller) and keeps_threads(old self, self)
  claim queued_call(caller, @threads, @chains) == OpenCall { id, object, caller, server: :queued }
  claim ends_calls_once(old self, self, made_call(caller, id, object))
  claim keeps_one_way_calls(old self, self, none)

  @open_call(caller, OpenCall { id, object, caller, server: :queued })
}

// Adds a call to its caller's chain, or starts one, and has the caller wait.
inline fn Core.open_call(edit self, caller: ThreadId, call: OpenCall) {
  if @thread(caller).chain is some(chain) {
    @chains[chain].push(call)
  } else {
    chain = @new_chain()
    @chains[chain].start(@as_member(caller, call.id), call)
    @thread(caller).chain = chain
  }

  @thread(caller).state = :waiting
}

// Takes a chain's top call from its thread, and ends the chain if that was its last. There's an
// answer unless nobody is waiting for one.
fn Core.end_call(edit self, chain: ChainId, take answer: Event?) {
  proved require @is_consistent() and @can_end_call(chain, answer)
  claim @is_consistent() and keeps_threads(old self, self)
  claim keeps_queued_calls(old self, self, none)
  claim if (old self).top_call(chain)?.server is some(:pooled(member)) { @is_spare(member.thread) }
  claim pops_call(old @chains, @chains, chain)
  claim ends_calls_once(
    old self,
    self,
    if answer is some(:reply(_)) { (old self).top_call(chain) } else { none },
  )
  claim if (old self).top_call(chain) is some(call)
      and call.caller is some(caller)
      and answer is not none {
    identical(@event_of(caller), answer) and not @waits_for(caller, call.id)
  }

  claim keeps_one_way_calls(
    old self,
    self,
    if (old self).top_call(chain)?.caller is none {
      (old self).chains[chain].top_thread()
    } else {
      none
    },
  )

  call = @chains[chain].pop()
  match call.server {
    :pooled(member) => {
      @thread(member.thread).chain = none
      @thread(member.thread).state = :idle
    }
    :called_back(member) => @thread(member.thread).state = :waiting
    :queued | :dead => {}
  }

  if @chains[chain].calls.is_empty() {
    @empty_chains.push(chain)
    if call.caller is some(caller) { @thread(caller).chain = none }
  }

  if take answer is some(event) and call.caller is some(caller) { @deliver(caller, event) }
}

// Lets an object's next one-way call through, if it has one.
fn Core.pass_turn(edit self, object: ObjectId) {
  proved require @is_settled() and @is_between_turns(object)
  proved require @oldest_for(object) is not none and not @has_died(object)
  claim @is_settled() and @one_way_calls_take_turns()
  claim keeps_events(old self, self, none) and keeps_lives(old self, self, none)
  claim ends_calls_once(old self, self, none) and keeps_unfinished(old self, self, object)
  claim identical(@unfinished(object), (old self).unfinished(object)[1..])
  claim if (old self).dead_objects_hold_nothing() { @dead_objects_hold_nothing() }

  work = @object(object).one_way.pass_turn() else return
  spec passed = self
  @submit(@object(object).owner, work)
  proof calls_still_end_once(old self, passed, self, none)
}

// Starts work on one of a process's pool threads, or queues it if none can be had.
fn Core.submit(edit self, process: ProcessId, take work: Work) {
  proved require @may_let_through(work)
  proved require @is_settled_except(work.caller) and @can_start(work, process)
  proved require @processes.get(Int(process))?.is_alive == true
  claim @is_settled() and keeps_events(old self, self, none)
  claim ends_calls_once(old self, self, none)
  claim keeps_lives(old self, self, none)
  claim lets_through(old self, self, work)

  unused = ThreadId(@threads.size)
  thread = @process(process).pool.reserve_thread(unused) else {
    @process(process).pool.enqueue(work)
    return
  }

  if thread == unused { @threads.push(Thread { process, state: :idle }) }
  @start_work(thread, work)
}

fn Core.start_work(edit self, thread: ThreadId, take work: Work) {
  proved require @may_let_through(work)
  proved require @is_settled_except(work.caller) and @is_spare(thread)
  proved require @can_start(work, @threads[Int(thread)].process)
  claim @is_settled() and keeps_threads(old self, self)
  claim ends_calls_once(old self, self, none)
  claim lets_through(old self, self, work)

  Work { caller, request } = take work
  chain = match caller {
    some(waiting) => @chain_of(waiting)
    none => @start_one_way_chain(request)
  }

  @chains[chain].assign(@as_member(thread, request.id))
  @thread(thread).chain = chain
  @deliver(thread, if caller is none { :one_way(request) } else { :call(request) })

  prove every other: ThreadId {
    other == thread or @one_way_call_of(other) == (old self).one_way_call_of(other)
  }

  prove (old self).one_way_call_of(thread) is none
  prove if caller is none {
    @one_way_call_of(thread) is some(call)
      and call.object == (old work).request.object
      and call.id == (old work).request.id
  } else {
    @one_way_call_of(thread) is none
  }

  prove every object: ObjectId {
    @is_running_for(object)
      == ((old self).is_running_for(object) or is_one_way_to(old work, object))
  }
}

// A one-way call isn't part of its sender's chain, since the sender doesn't wait for it.
inline fn Core.start_one_way_chain(edit self, request: Request) -> ChainId {
  chain = @new_chain()
  @chains[chain].push(OpenCall {
    id: request.id,
    object: request.object,
    caller: none,
    server: :queued,
  })

  chain
}

fn Core.return_to_pool(edit self, thread: ThreadId) {
  proved require @is_settled() and @is_spare(thread) and @turns_are_exclusive()
  claim @is_settled() and keeps_threads(old self, self)
  claim keeps_lives(old self, self, none)
  claim ends_calls_once(old self, self, none)
  claim lets_through(old self, self, none)

  process = @thread(thread).process
  while @process(process).pool.next_work(thread) is some(work) {
    invariant @is_settled() and @is_spare(thread) and keeps_threads(old self, self)
    invariant lets_through(old self, self, none)
    invariant ends_calls_once(old self, self, none) and keeps_lives(old self, self, none)

    if @is_withdrawn(work) { continue }
    @start_work(thread, work)
    return
  }
}

// The claims on `call` are written in terms of these definitions, which are never compiled.

// The thread of an object's process that's recorded as being in a caller's chain.
spec fn Core.member_for(self, caller: ThreadId, object: ObjectId) -> ThreadId? {
  chain = try (try @threads.get(Int(caller))).chain
  owner = (try @objects.get(Int(object))).owner
  (try @chains.get(Int(chain))).members.last_where(member => member.process == owner)?.thread
}

// Whether a running thread's call to a living object is a callback for `target`. That's a thread of
// the object's process, and is the caller or has an open call that led to the caller's work.
spec fn Core.can_call_back(self, caller: ThreadId, object: ObjectId, target: ThreadId) -> Bool {
  @is_running_and_alive(caller, object)
    and @is_living(target)
    and @threads[Int(target)].process == @objects[Int(object)].owner
    and (target == caller
      or any chain in @chains { chain.top_thread() == caller and chain.has_caller(target) })
}

spec fn Core.is_running_and_alive(self, caller: ThreadId, object: ObjectId) -> Bool {
  owner = @objects.get(Int(object))?.owner else return false
  @threads.get(Int(caller))?.state is some(:running)
    and @processes.get(Int(owner))?.is_alive == true
}

spec fn Core.has_call_ready(self, thread: ThreadId, id: CallId, payload: [u8]) -> Bool {
  @threads.get(Int(thread))?.state is some(:ready(:call(request)))
    and request.id == id
    and request.payload == payload
}

// The call that a running thread has to reply to or finish next.
spec fn Core.call_run_by(self, id: ThreadId) -> OpenCall? {
  thread = try @threads.get(Int(id))
  if thread.state is :running { @top_call(try thread.chain) } else { none }
}
