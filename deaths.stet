// Killing a process, unwinding the chains that it was in, and telling those who watch it.

part of callchain

// Asks for one `:death_notice` when an object's process dies, or at once if it already has.
// Watching a living object twice is the same as watching it once.
//
// The notice goes to the watcher's main thread when that's outside any call, so it needs no pool,
// and the thread is free to make calls about it.
pub fn Kernel.watch(edit self, watcher: ProcessId, object: ObjectId) fails Refusal {
  claim if fails { identical(self, old self) }

  @core.check_alive(watcher)
  @core.check_object(object)

  if @core.process(@core.object(object).owner).is_alive {
    @core.object(object).watchers.add(watcher)
  } else {
    @core.notify(watcher, object)
  }
}

// Ends a process at once, whatever its threads are doing. Each call that's waiting on it, whether
// running or queued, ends in one `:server_died`.
pub fn Kernel.kill(edit self, process: ProcessId) fails Refusal {
  claim if fails { identical(self, old self) }

  @core.check_alive(process)

  edit dying = @core.process(process)
  dying.is_alive = false
  dying.death_notices = Deque()
  pool = replace(edit dying.pool, Pool.new(0))
  objects = dying.objects.take()
  threads = [dying.main_thread] + dying.added_threads.take() + pool.threads

  for thread in threads { @core.kill_thread(thread) }
  for work in pool.backlog { @core.fail_queued(work) }
  for object in objects { @core.kill_object(object) }
}

fn Core.kill_thread(edit self, thread: ThreadId) {
  @thread(thread).state = :dead
  chain = @thread(thread).chain.take() else return
  @chains[chain].lose_member(thread)

  // A queued call is withdrawn. Its work stays in the pool's backlog, and is skipped in its turn.
  top = @chains[chain].top()
  if top.caller == thread and top.server is :queued { _ = @pop_call(chain) }
  @unwind(chain)
}

fn Core.fail_queued(edit self, work: Work) {
  caller = work.caller else return
  if @is_dead(caller) { return }
  chain = @chain_of(caller)
  @chains[chain].lose_queued_server()
  @unwind(chain)
}

fn Core.kill_object(edit self, object: ObjectId) {
  @object(object).one_way = OneWayQueue.new()
  for watcher in replace(edit @object(object).watchers, Set()) {
    if @process(watcher).is_alive { @notify(watcher, object) }
  }
}

fn Core.notify(edit self, watcher: ProcessId, object: ObjectId) {
  @process(watcher).death_notices.push_back(object)
  main_thread = @process(watcher).main_thread
  if @has_notice(main_thread) { @wake(main_thread) }
}

// Whether a thread can take a death notice now.
fn Core.has_notice(self, id: ThreadId) -> Bool {
  thread = @thread(id)
  if thread.chain is not none { return false }
  process = @process(thread.process)
  id == process.main_thread and not process.death_notices.is_empty()
}

fn Core.take_notice(edit self, thread: ThreadId) -> ObjectId? {
  if not @has_notice(thread) { return none }
  process = @thread(thread).process
  @process(process).death_notices.pop_front()
}

// Gives every error that's due in a chain, for the calls from `since` on.
fn Core.unwind(edit self, chain: ChainId, since: CallId = 0) {
  while @chains[chain].next_to_fail(since) is some(at) {
    if at < @chains[chain].calls.size - 1 { @cut_chain(chain, at) }
    call = @pop_call(chain)
    if call.caller is some(caller) and not @is_dead(caller) {
      @deliver(caller, :server_died(call.id))
    }
  }
}

// Lets the calls that a dead server started carry on as a chain of their own.
fn Core.cut_chain(edit self, chain: ChainId, at: Size) {
  orphans = @chains[chain].cut_above(at)
  new_chain = @new_chain()
  for member in orphans.members { @thread(member.thread).chain = new_chain }
  @chains[new_chain] = orphans
}

fn Core.is_dead(self, thread: ThreadId) -> Bool { @thread(thread).state is :dead }

fn Core.is_withdrawn(self, work: Work) -> Bool { work.caller is some(caller) and @is_dead(caller) }
