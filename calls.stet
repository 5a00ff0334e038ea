// Making calls, routing them to threads, and answering them.

part of callchain

// Calls an object, and leaves the thread waiting for its answer.
//
// If a thread of the object's process is waiting in the same chain, it gets the call. That includes
// the caller itself, if the object is in its own process. Otherwise the call goes to the pool.
pub fn Kernel.call(
  edit self,
  thread: ThreadId,
  object: ObjectId,
  code: u32,
  payload: [u8],
) -> CallId fails Refusal {
  @check_running(thread)
  @check_object(object)
  owner = @object(object).owner
  waiting = @waiting_member(thread, owner)
  if waiting is none and @process(owner).pool.limit == 0 { fail Refusal.no_pool }

  request = @new_request(thread, object, code, payload)
  id = request.id
  chain = @thread(thread).chain else @start_chain(thread)
  @thread(thread).state = :waiting
  if waiting is some(member) {
    @chains[chain].push(OpenCall { id, object, caller: thread, server: :called_back(member) })
    @deliver(member.thread, :call(request))
  } else {
    @chains[chain].push(OpenCall { id, object, caller: thread, server: :queued })
    @submit(owner, Work { caller: thread, request })
  }

  id
}

// Answers the call that the thread is running.
pub fn Kernel.reply(edit self, thread: ThreadId, code: u32, payload: [u8]) fails Refusal {
  @check_running(thread)
  chain = @thread(thread).chain else fail Refusal.nothing_to_reply

  call = @chains[chain].pop()
  @thread(thread).state = :waiting
  @answer(chain, call, :reply(Reply { call: call.id, code, payload }))
  if call.server is :pooled(_) { @return_to_pool(thread) }
}

// Returns the thread of a process that will be waiting in the caller's chain once it has called.
fn Kernel.waiting_member(self, caller: ThreadId, process: ProcessId) -> Member? {
  if @thread(caller).chain is some(chain) { return @chains[chain].member_in(process) }
  if @thread(caller).process == process { @as_member(caller) } else { none }
}

fn Kernel.as_member(self, thread: ThreadId) -> Member {
  Member { process: @thread(thread).process, thread }
}

// This is a request's one copy of its payload. From here to the receiver, it's only moved.
fn Kernel.new_request(
  edit self,
  thread: ThreadId,
  object: ObjectId,
  code: u32,
  payload: [u8],
) -> Request {
  id = @next_call
  @next_call += 1
  Request { id, sender: @thread(thread).process, object, code, payload }
}

fn Kernel.start_chain(edit self, thread: ThreadId) -> ChainId {
  chain = @empty_chains.pop() else {
    @chains.push(Chain.new())
    ChainId.at(@chains, @chains.size - 1)
  }

  @chains[chain].add_first_caller(@as_member(thread))
  @thread(thread).chain = chain
  chain
}

// Gives a caller the answer to a call that has just been popped from its chain.
fn Kernel.answer(edit self, chain: ChainId, call: OpenCall, take event: Event) {
  if @chains[chain].calls.is_empty() {
    @empty_chains.push(chain)
    @thread(call.caller).chain = none
  }

  @deliver(call.caller, event)
}

// Starts work on one of a process's pool threads, or queues it if none can be had.
fn Kernel.submit(edit self, process: ProcessId, take work: Work) {
  unused = ThreadId(@threads.size)
  thread = @process(process).pool.reserve_thread(unused) else {
    @process(process).pool.enqueue(work)
    return
  }

  if thread == unused { @threads.push(Thread { process, state: :idle }) }
  @start_work(thread, work)
}

fn Kernel.start_work(edit self, thread: ThreadId, take work: Work) {
  chain = @thread(work.caller).chain else panic("a waiting caller is in a chain")
  @chains[chain].assign(@as_member(thread))
  @thread(thread).chain = chain
  @deliver(thread, :call(work.request))
}

fn Kernel.return_to_pool(edit self, thread: ThreadId) {
  @thread(thread).chain = none
  @thread(thread).state = :idle
  process = @thread(thread).process
  if @process(process).pool.next_work(thread) is some(work) { @start_work(thread, work) }
}
