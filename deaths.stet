// Killing a process, and unwinding the chains that it was in.

part of callchain

// Ends a process at once, whatever its threads are doing. Each call that's waiting on it, whether
// running or queued, ends in one `:server_died`.
pub fn Kernel.kill(edit self, process: ProcessId) fails Refusal {
  @check_alive(process)

  edit dying = @process(process)
  dying.is_alive = false
  pool = replace(edit dying.pool, Pool.new(0))
  objects = dying.objects.take()
  threads = [dying.main_thread] + dying.added_threads.take() + pool.threads

  for thread in threads { @kill_thread(thread) }
  for work in pool.backlog { @fail_queued(work) }
  for object in objects { @object(object).one_way = OneWayQueue.new() }
}

fn Kernel.kill_thread(edit self, thread: ThreadId) {
  @thread(thread).state = :dead
  chain = @thread(thread).chain.take() else return
  @chains[chain].lose_member(thread)

  // A queued call is withdrawn. Its work stays in the pool's backlog, and is skipped in its turn.
  top = @chains[chain].top()
  if top.caller == thread and top.server is :queued { _ = @pop_call(chain) }
  @unwind(chain)
}

fn Kernel.fail_queued(edit self, work: Work) {
  caller = work.caller else return
  if @is_dead(caller) { return }
  chain = @chain_of(caller)
  @chains[chain].lose_queued_server()
  @unwind(chain)
}

// Gives every error that's due in a chain, for the calls from `since` on.
fn Kernel.unwind(edit self, chain: ChainId, since: CallId = 0) {
  while @chains[chain].next_to_fail(since) is some(at) {
    if at < @chains[chain].calls.size - 1 { @cut_chain(chain, at) }
    call = @pop_call(chain)
    if call.caller is some(caller) and not @is_dead(caller) {
      @deliver(caller, :server_died(call.id))
    }
  }
}

// Lets the calls that a dead server started carry on as a chain of their own.
fn Kernel.cut_chain(edit self, chain: ChainId, at: Size) {
  orphans = @chains[chain].cut_above(at)
  new_chain = @new_chain()
  for member in orphans.members { @thread(member.thread).chain = new_chain }
  @chains[new_chain] = orphans
}

fn Kernel.is_dead(self, thread: ThreadId) -> Bool { @thread(thread).state is :dead }

fn Kernel.is_withdrawn(self, work: Work) -> Bool {
  work.caller is some(caller) and @is_dead(caller)
}
