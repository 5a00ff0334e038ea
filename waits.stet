// Following what a request waits for, from one full pool to the next.

part of callchain

// Whether a running thread's call to a process's pool could never be given a thread. If so, `pools`
// is left with all those that the call would wait for. It has to start empty.
fn Core.would_deadlock(
  self,
  caller: ThreadId,
  owner: ProcessId,
  edit pools: Set<ProcessId>,
) -> Bool {
  // A caller that's in no chain holds no thread, so nothing can be waiting for it.
  own = @thread(caller).chain else return false
  @process(owner).pool.is_full()
    and not @search_pools(owner, edit pools, thread => @thread(thread).chain != own)
}

// Adds to `pools` the ones that a call queued for `first` waits for, starting with that one. Their
// threads whose requests aren't queued are tried with `stops_at`, and it returns whether one
// passed.
fn Core.search_pools(
  self,
  first: ProcessId,
  edit pools: Set<ProcessId>,
  stops_at: pure fn(ThreadId) -> Bool,
) -> Bool {
  pools.add(first)
  var next = 0
  while next < pools.size {
    for thread in @process(pools.key_at(next)).pool.threads {
      if @awaited_pool(thread) is some(pool) {
        pools.add(pool)
      } else if stops_at(thread) {
        return true
      }
    }

    next += 1
  }

  false
}

// The threads that can act in the requests that a call queued for `first` waits for, in order.
fn Core.acting_threads_behind(self, first: ProcessId) -> List<ThreadId> {
  var pools = Set<ProcessId>()
  _ = @search_pools(first, edit pools, _ => false)
  var threads = @chains_holding(pools).filter_map(chain => @acting_thread(chain))
  threads.sort_by_int(thread => Int(thread))
  threads
}

// The requests that hold these pools' threads.
fn Core.chains_holding(self, pools: Set<ProcessId>) -> Set<ChainId> {
  var chains = Set<ChainId>()
  for pool in pools {
    for thread in @process(pool).pool.threads {
      if @thread(thread).chain is some(chain) { chains.add(chain) }
    }
  }

  chains
}

// The process whose pool a thread's request is queued for.
fn Core.awaited_pool(self, thread: ThreadId) -> ProcessId? {
  top = @chains[try @thread(thread).chain].top()
  if top.server is :queued { @object(top.object).owner } else { none }
}

// The one thread of a chain that can act, unless its top call is queued.
fn Core.acting_thread(self, chain: ChainId) -> ThreadId? { @chains[chain].top().server.thread() }
