// Killing a process, unwinding the chains that it was in, and telling those who watch it.

part of callchain

// Asks for one `:death_notice` when an object's process dies, or at once if it already has.
// Watching a living object twice is the same as watching it once.
//
// The notice goes to the watcher's main thread when that's outside any call, so it needs no pool,
// and the thread is free to make calls about it.
pub fn Kernel.watch(edit self, watcher: ProcessId, object: ObjectId) fails Refusal {
  claim if fails { identical(self, old self) }

  @core.check_alive(watcher)
  @core.check_object(object)

  if @core.process(@core.object(object).owner).is_alive {
    @core.object(object).watchers.add(watcher)
  } else {
    @core.notify(watcher, object)
  }
}

// Ends a process at once, whatever its threads are doing. Each call that's waiting on it, whether
// running or queued, ends in one `:server_died`.
pub fn Kernel.kill(edit self, process: ProcessId) fails Refusal {
  claim if fails { identical(self, old self) }

  @core.check_alive(process)

  edit dying = @core.process(process)
  dying.is_alive = false
  dying.death_notices = Deque()
  pool = replace(edit dying.pool, Pool.new(0))
  objects = dying.objects.take()
  threads = [dying.main_thread] + dying.added_threads.take() + pool.threads

  @core.kill_threads(threads, proof_only(process))
  @core.fail_backlog(pool.backlog, proof_only(process))
  for object in objects {
    invariant @core.is_consistent() and keeps_events(old @core, @core, none)

    @core.kill_object(object)
  }
}

fn Core.kill_threads(edit self, threads: [ThreadId], process: ProofOnly<ProcessId>) {
  proved require @is_consistent() and @is_dying(process)
  proved require every thread in threads { belongs_to(thread, Int(process), @threads) }
  claim @is_consistent() and keeps_queued_calls(old self, self, none)
  claim kills_all(old self, self, threads)

  for at, thread in threads {
    invariant @is_consistent() and keeps_queued_calls(old self, self, none)
    invariant kills_all(old self, self, threads[..at])

    @kill_thread(thread)
  }
}

fn Core.fail_backlog(edit self, backlog: Deque<Work>, process: ProofOnly<ProcessId>) {
  proved require @is_consistent() and @is_dying(process)
  proved require @is_backlog(backlog.items(), Int(process))
  claim @is_consistent() and keeps_threads(old self, self)

  for at, work in backlog {
    invariant @is_consistent() and keeps_threads(old self, self)
    invariant every later in at..backlog.size {
      is_awaited(backlog.items()[later], @threads, @chains)
    }

    @fail_queued(work)
  }
}

fn Core.kill_thread(edit self, thread: ThreadId) {
  proved require @is_consistent() and not @is_listed_idle(thread)
  claim @is_consistent()
  claim keeps_queued_calls(old self, self, none) and kills_all(old self, self, [thread])

  chain = @mark_dead(thread) else return

  // A queued call is withdrawn. Its work stays in the pool's backlog, and is skipped in its turn.
  top = @chains[chain].top()
  if top.caller == thread and top.server is :queued { @end_call(chain, none) }
  @unwind(chain)
}

// Marks a thread and the calls that it was running as dead, and returns the chain that it was in.
fn Core.mark_dead(edit self, thread: ThreadId) -> ChainId? {
  proved require @is_consistent() and not @is_listed_idle(thread)
  claim @is_consistent()
  claim keeps_queued_calls(old self, self, none) and kills_all(old self, self, [thread])

  @thread(thread).state = :dead
  chain = try @thread(thread).chain.take()
  @chains[chain].lose_member(thread)
  chain
}

fn Core.fail_queued(edit self, work: Work) {
  proved require @is_consistent() and is_awaited(work, @threads, @chains)
  proved require @objects.get(Int(work.request.object)) is some(object) and @is_dying(object.owner)
  claim @is_consistent()
  claim keeps_threads(old self, self) and keeps_queued_calls(old self, self, work.caller)

  caller = work.caller else return
  if @is_dead(caller) { return }
  chain = @chain_of(caller)
  @chains[chain].lose_queued_server()
  @unwind(chain)
}

fn Core.kill_object(edit self, object: ObjectId) {
  proved require @is_consistent()
  claim @is_consistent() and keeps_states(old self, self)

  @object(object).one_way = OneWayQueue.new()
  for watcher in replace(edit @object(object).watchers, Set()) {
    invariant @is_consistent() and keeps_states(old self, self)

    if @process(watcher).is_alive { @notify(watcher, object) }
  }
}

fn Core.notify(edit self, watcher: ProcessId, object: ObjectId) {
  @process(watcher).death_notices.push_back(object)
  main_thread = @process(watcher).main_thread
  if @has_notice(main_thread) { @wake(main_thread) }
}

// Whether a thread can take a death notice now.
fn Core.has_notice(self, id: ThreadId) -> Bool {
  thread = @thread(id)
  if thread.chain is not none { return false }
  process = @process(thread.process)
  id == process.main_thread and not process.death_notices.is_empty()
}

fn Core.take_notice(edit self, thread: ThreadId) -> ObjectId? {
  if not @has_notice(thread) { return none }
  process = @thread(thread).process
  @process(process).death_notices.pop_front()
}

// Gives every error that's due in a chain, for the calls from `since` on.
fn Core.unwind(edit self, chain: ChainId, since: CallId = 0) {
  proved require @is_consistent()
  claim @is_consistent()
  claim keeps_threads(old self, self) and keeps_queued_calls(old self, self, none)

  while @chains[chain].next_to_fail(since) is some(at) {
    invariant @is_consistent()
    invariant keeps_threads(old self, self) and keeps_queued_calls(old self, self, none)

    if at < @chains[chain].calls.size - 1 { @cut_chain(chain, at) }
    call = @chains[chain].top()
    has_caller = call.caller is some(caller) and not @is_dead(caller)
    @end_call(chain, if has_caller { Event.server_died(call.id) } else { none })
  }
}

// Lets the calls that a dead server started carry on as a chain of their own.
fn Core.cut_chain(edit self, chain: ChainId, at: Size) {
  proved require @is_consistent() and @can_cut(chain, at)
  claim @is_consistent()
  claim keeps_threads(old self, self) and keeps_queued_calls(old self, self, none)
  claim @top_call(chain)?.server is some(:dead)

  orphans = @chains[chain].cut_above(at)
  new_chain = @new_chain()
  @move_members(orphans.members, new_chain)
  @chains[new_chain] = orphans
}

fn Core.move_members(edit self, members: [Member], chain: ChainId) {
  claim @threads.size == old @threads.size
  claim every number, thread in old @threads {
    is_moved = any member in members { Int(member.thread) == number }
    identical(@threads[number], if is_moved { Thread { ..thread, chain } } else { thread })
  }

  for member in members { @thread(member.thread).chain = chain }
}

fn Core.is_dead(self, thread: ThreadId) -> Bool { @thread(thread).state is :dead }

fn Core.is_withdrawn(self, work: Work) -> Bool { work.caller is some(caller) and @is_dead(caller) }
