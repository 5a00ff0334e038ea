// A slow, plain kernel to compare the real one with. It keeps one list of open calls, each with a
// link to its parent, and works everything else out from that. It shares only the package's types.
import callchain {
  CallId, CallView, Event, ObjectId, PoolView, ProcessId, Refusal, Reply, Request, ServerView,
  ThreadId,
}

pub data ModelProcess {
  limit: Size,
  chosen: ThreadId,  // It gets the notices.
  is_alive: Bool = true,
  notices: List<ObjectId> = [],
}

pub data ModelThread {
  process: ProcessId,
  is_pooled: Bool,
  events: List<Event> = [],
  told_at: Int = 0,
}

pub data ModelCall {
  request: Request,
  caller: ThreadId?,
  parent: CallId?,
  server: ServerView,
  is_urgent: Bool,
}

pub data Model {
  processes: List<ModelProcess> = [],
  threads: List<ModelThread> = [],
  owners: List<ProcessId> = [],
  calls: List<ModelCall> = [],  // These are in the order they were made or let through.
  held: List<ModelCall> = [],
  idle: List<ThreadId> = [],
  watches: Set<(ProcessId, ObjectId)> = Set(),
  next_call: CallId = 0,
  operations: Int = 0,
  // For each call that was queued when its server died, its place in the queue.
  places: Map<CallId, Int> = Map(),
}

pub fn Model.spawn(edit self, limit: Size) -> ProcessId {
  process = ProcessId(@processes.size)
  @processes.push(ModelProcess { limit, chosen: @add_thread(process, false) })
  process
}

pub fn Model.add_thread(edit self, process: ProcessId, is_pooled: Bool) -> ThreadId {
  @threads.push(ModelThread { process, is_pooled })
  ThreadId(@threads.size - 1)
}

pub fn Model.call(
  edit self,
  thread: ThreadId,
  object: ObjectId,
  code: u32,
  payload: [u8],
  is_urgent: Bool,
) -> CallId {
  callback = @callback_thread(thread, object)
  if callback is none and @would_deadlock(thread, object) { fail Refusal.would_deadlock }

  parent = @innermost(thread)?.request.id
  request = @new_request(thread, object, code, payload)
  server = if callback is some(other) { ServerView.callback(other) } else { :queued }
  @calls.push(ModelCall { request, caller: thread, parent, server, is_urgent })
  if callback is some(other) { @tell(other, :call(request)) }
  @settle()
  request.id
}

pub fn Model.send(
  edit self,
  thread: ThreadId,
  object: ObjectId,
  code: u32,
  payload: [u8],
  is_urgent: Bool,
) -> CallId {
  @check_can_reach(thread, object)
  if @process(@owner(object)).limit == 0 { fail Refusal.no_pool }
  request = @new_request(thread, object, code, payload)
  @held.push(ModelCall { request, caller: none, parent: none, server: :queued, is_urgent })
  @settle()
  request.id
}

pub fn Model.reply(edit self, thread: ThreadId, code: u32, payload: [u8]) {
  if not @is_running(thread) { fail Refusal.not_running }
  call = copy @innermost(thread) else fail Refusal.nothing_to_reply
  caller = call.caller else fail Refusal.nothing_to_reply
  @tell(caller, :reply(Reply { call: call.request.id, code, payload }))
  @close(call)
  @settle()
}

pub fn Model.finish(edit self, thread: ThreadId) {
  if not @is_running(thread) { fail Refusal.not_running }
  call = copy @innermost(thread) else fail Refusal.nothing_to_finish
  if call.caller is not none { fail Refusal.nothing_to_finish }
  @close(call)
  @settle()
}

pub fn Model.watch(edit self, watcher: ProcessId, object: ObjectId) {
  if not @process(watcher).notices.has(object) { @watches.add((watcher, object)) }
  @settle()
}

pub fn Model.set_notice_thread(edit self, thread: ThreadId) {
  if not @is_alive(thread) { fail Refusal.dead_process }
  if @threads[Int(thread)].is_pooled { fail Refusal.pool_thread }
  @process(@process_of(thread)).chosen = thread
}

pub fn Model.kill(edit self, process: ProcessId) {
  @process(process).is_alive = false
  queue = @calls.filter(call => call.server is :queued and @owner(call.request.object) == process)
  for place, call in queue.sorted_by(call => not call.is_urgent) {
    @places[call.request.id] = place
  }

  for at in 0..@calls.size {
    if @owner(@calls[at].request.object) == process { @calls[at].server = :dead }
  }

  @held = @held.filter(call => @owner(call.request.object) != process)
  @calls = @calls.filter(
    call => call.server is not :queued or call.caller is none or @is_alive(call.caller)
  )
  @settle()
}

pub fn Model.has_event(self, thread: ThreadId) -> Bool {
  process = @process(@process_of(thread))
  has_notice = thread == process.chosen and @innermost(thread) is none and process.notices.size > 0
  @is_alive(thread) and (has_notice or @threads[Int(thread)].events.size > 0)
}

pub fn Model.receive(edit self, thread: ThreadId) -> Event? {
  if not @has_event(thread) { return none }
  if @threads[Int(thread)].events.size > 0 { return @threads[Int(thread)].events.remove(0) }
  process = @process_of(thread)
  :death_notice(@process(process).notices.remove(0))
}

// Whether one thread's event has to come before another's. A notice may come at any time.
pub fn Model.is_ahead(self, first: ThreadId, second: ThreadId) -> Bool {
  (one, other) = (@threads[Int(first)], @threads[Int(second)])
  if not @is_alive(first) or one.events.is_empty() or other.events.is_empty() { return false }
  if one.told_at != other.told_at { return one.told_at < other.told_at }
  @place_of(one.events[0]) is some(place)
    and @place_of(other.events[0]) is some(later)
    and place < later
}

fn Model.place_of(self, event: Event) -> Int? {
  if event is :server_died(call) { @places.get(call) } else { none }
}

pub fn Model.is_running(self, thread: ThreadId) -> Bool {
  if not @is_alive(thread) or @threads[Int(thread)].events.size > 0 { return false }
  call = @innermost(thread) else return not @threads[Int(thread)].is_pooled
  serving_thread(call) == thread
}

pub fn Model.chain_views(self) -> List<List<CallView>> {
  var views = List<List<CallView>>()
  for call in @calls {
    if @is_top(call) and (call.caller is not none or call.server is not :queued) {
      views.push(@calls_through(call.request.id).map(view))
    }
  }

  views.sorted_by(calls => calls[0].id)
}

pub fn Model.deadlock_views(self, thread: ThreadId, object: ObjectId) -> List<List<CallView>> {
  is_refused = @callback_thread(thread, object) is none and @would_deadlock(thread, object)
  if is_refused { @awaited_requests(object) } else { [] }
}

pub fn Model.held_up_by(self, thread: ThreadId) -> List<ThreadId> {
  if not @is_alive(thread) { fail Refusal.dead_process }
  if @can_act(thread) { return [] }
  own = @chain_views().first_where(calls => is_in(thread, calls)) else return []
  requests = if top(own).server is :queued { @awaited_requests(top(own).object) } else { [own] }
  threads = List.filled_by(@threads.size, at => ThreadId(at))
  threads.filter(other => requests.any(calls => is_in(other, calls)) and @can_act(other))
}

fn Model.can_act(self, thread: ThreadId) -> Bool { @is_running(thread) or @has_event(thread) }

pub fn Model.pool_view(self, process: ProcessId) -> PoolView {
  PoolView {
    limit: @process(process).limit,
    threads: @threads.count(thread => thread.process == process and thread.is_pooled),
    idle: @idle.count(thread => @process_of(thread) == process),
    queued: @calls.count(call => call.server is :queued and @owner(call.request.object) == process),
    held: @held.count(call => @owner(call.request.object) == process),
  }
}

// Returns the waiting thread that would get a call, or none if it would go to a pool.
fn Model.callback_thread(self, thread: ThreadId, object: ObjectId) -> ThreadId? {
  @check_can_reach(thread, object)
  waiting = @threads_through(@innermost(thread)?.request.id) + [thread]
  callback = waiting.first_where(other => @process_of(other) == @owner(object))
  if callback is none and @process(@owner(object)).limit == 0 { fail Refusal.no_pool }
  callback
}

fn Model.would_deadlock(self, thread: ThreadId, object: ObjectId) -> Bool {
  pool = @pool_view(@owner(object))
  if pool.idle > 0 or pool.threads < pool.limit { return false }
  @awaited_requests(object).all(calls => is_in(thread, calls) or top(calls).server is :queued)
}

// Returns the requests that a call to an object waits for if it's queued, oldest first.
fn Model.awaited_requests(self, object: ObjectId) -> List<List<CallView>> {
  requests = @chain_views()
  var awaited = requests.filter(calls => @holds_thread_for(calls, object))
  loop {
    queued = awaited.map(calls => top(calls)).filter(call => call.server is :queued)
    wider = requests.filter(
      calls => awaited.has(calls) or queued.any(call => @holds_thread_for(calls, call.object))
    )
    if wider == awaited { return awaited }
    awaited = wider
  }
}

fn Model.holds_thread_for(self, calls: [CallView], object: ObjectId) -> Bool {
  calls.any(call => call.server is :pool_thread(thread) and @process_of(thread) == @owner(object))
}

// Does everything that has become possible.
fn Model.settle(edit self) {
  while @calls.first_where(call => @can_fail(call)) is some(found) {
    call = copy found
    if call.caller is some(caller) { @tell(caller, :server_died(call.request.id)) }
    @close(call)
  }

  for sent in @held.take() {
    if @calls.any(call => call.caller is none and call.request.object == sent.request.object) {
      @held.push(sent)
    } else {
      @calls.push(sent)
    }
  }

  // The sort is stable, so the urgent calls keep their order, and so do the rest.
  for at in List.filled_by(@calls.size, at => at).sorted_by(at => not @calls[at].is_urgent) {
    call = copy @calls[at]
    if call.server is not :queued { continue }
    thread = @spare_thread(@owner(call.request.object)) else continue
    @calls[at].server = :pool_thread(thread)
    @tell(thread, if call.caller is none { :one_way(call.request) } else { :call(call.request) })
  }

  for (watcher, object) in @watches.keys().sorted() {
    if @process(@owner(object)).is_alive { continue }
    @process(watcher).notices.push(object)
    _ = @watches.swap_remove((watcher, object))
  }

  @operations += 1
}

// A call to a dead server ends once every call above it has.
fn Model.can_fail(self, call: ModelCall) -> Bool { call.server is :dead and @is_top(call) }

fn Model.is_top(self, call: ModelCall) -> Bool {
  @calls.all(other => other.parent != call.request.id)
}

fn Model.close(edit self, call: ModelCall) {
  @calls.retain(other => other.request.id != call.request.id)
  if call.server is :pool_thread(thread) { @idle.push(thread) }
}

fn Model.spare_thread(edit self, process: ProcessId) -> ThreadId? {
  if @idle.find_last_where(thread => @process_of(thread) == process) is some(at) {
    return @idle.remove(at)
  }

  pool = @pool_view(process)
  if pool.threads < pool.limit { @add_thread(process, true) } else { none }
}

// Returns a call and those that led to it, outermost first.
fn Model.calls_through(self, id: CallId?) -> List<ModelCall> {
  call = @calls.first_where(call => call.request.id == id) else return []
  @calls_through(call.parent) + [call]
}

fn Model.threads_through(self, id: CallId?) -> List<ThreadId> {
  @calls_through(id).filter_map(call => call.caller).filter(thread => @is_alive(thread))
}

fn Model.innermost(self, thread: ThreadId) -> read ModelCall? {
  @calls.last_where(call => call.caller == thread or serving_thread(call) == thread)
}

fn Model.check_can_reach(self, thread: ThreadId, object: ObjectId) {
  if not @is_running(thread) { fail Refusal.not_running }
  if not @process(@owner(object)).is_alive { fail Refusal.dead_process }
}

fn Model.new_request(
  edit self,
  thread: ThreadId,
  object: ObjectId,
  code: u32,
  payload: [u8],
) -> Request {
  @next_call += 1
  Request { id: @next_call - 1, sender: @process_of(thread), object, code, payload }
}

fn Model.tell(edit self, thread: ThreadId, take event: Event) {
  @threads[Int(thread)].events.push(event)
  @threads[Int(thread)].told_at = @operations
}

fn Model.process(self, id: ProcessId) -> edit ModelProcess { @processes[Int(id)] }
fn Model.process_of(self, thread: ThreadId) -> ProcessId { @threads[Int(thread)].process }
fn Model.owner(self, object: ObjectId) -> ProcessId { @owners[Int(object)] }

fn Model.is_alive(self, thread: ThreadId?) -> Bool {
  thread is some(id) and @process(@process_of(id)).is_alive
}

fn serving_thread(call: ModelCall) -> ThreadId? {
  match call.server {
    :pool_thread(thread) | :callback(thread) => thread
    :queued | :dead => none
  }
}

fn top(calls: [CallView]) -> CallView { calls[calls.size - 1] }

fn is_in(thread: ThreadId, calls: [CallView]) -> Bool {
  calls.any(call => call.caller == thread or call.server == :pool_thread(thread))
}

fn view(call: ModelCall) -> CallView {
  CallView {
    id: call.request.id,
    object: call.request.object,
    caller: call.caller,
    server: call.server,
  }
}
