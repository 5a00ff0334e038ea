// How work joins a pool's queue, and the order in which it leaves.

part of callchain

spec fn Core.urgent_work(self, id: ProcessId) -> [Work] {
  if @processes.get(Int(id)) is some(process) { process.pool.backlog.urgent.items() } else { [] }
}

spec fn Core.normal_work(self, id: ProcessId) -> [Work] {
  if @processes.get(Int(id)) is some(process) { process.pool.backlog.normal.items() } else { [] }
}

// Each other process has the same queue, unless it has died.
spec fn keeps_queues(before: Core, after: Core, except: ProcessId?) -> Bool {
  every number, process in before.processes {
    except == ProcessId(number)
      or (after.processes.get(number) is some(now)
        and (not now.is_alive or identical(now.pool.backlog, process.pool.backlog)))
  }
}

// If the pool was full, the work is now the last of the urgent work or of the rest, as it's marked.
// Nothing else has joined or left any queue.
spec fn joins_queue(
  before: Core,
  after: Core,
  pool: ProcessId,
  work: Work,
  is_urgent: Bool,
) -> Bool {
  if not before.is_full(pool) { return keeps_queues(before, after, none) }
  keeps_queues(before, after, pool)
    and identical(after.urgent_work(pool), before.urgent_work(pool) + only_if(is_urgent, work))
    and identical(after.normal_work(pool), before.normal_work(pool) + only_if(not is_urgent, work))
}

spec fn only_if(is_included: Bool, work: Work) -> [Work] {
  if is_included { [work] } else { [] }
}
