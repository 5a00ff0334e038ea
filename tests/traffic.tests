// Many threads call, send, watch and die in a random order. Unlike the model, this knows nothing of
// how calls are routed or unwound. It only keeps what each thread saw, and looks for harm.
import callchain { CallId, Event, Kernel, ObjectId, ProcessId, ThreadId }
import random
import ./helpers { App, start }

// What a thread is in the middle of.
type Frame = made(CallId) | serving | serving_one_way(ObjectId)

type Traffic {
  kernel: Kernel = Kernel.new(),
  rng: random.Rng,
  restarted_pool_limit: Size = 1000,
  apps: List<App> = [],
  stacks: Map<ThreadId, List<Frame>> = Map(),
  running: List<ThreadId> = [],
  // For each object, the one-way calls that haven't finished, in sending order.
  unfinished: Map<ObjectId, List<CallId>> = Map(),
  // The app that each unanswered call went to.
  callees: Map<CallId, App> = Map(),
  published: List<ObjectId> = [],
  // For each process, the objects that it watches and hasn't heard are dead.
  watched: Set<(ProcessId, ObjectId)> = Set(),
  // The threads that aren't in a pool, and the one that each process last chose for its notices.
  own_threads: List<ThreadId> = [],
  chosen: Map<ProcessId, ThreadId> = Map(),
  // The latest call that was refused as a deadlock.
  refused: (ThreadId, App)? = none,
  urgent_chance: F64 = 0.0,
  urgent: Set<CallId> = Set(),
}

test "one request never deadlocks on pools of one thread, however it calls back" (seed: u64) {
  var traffic = Traffic { rng: random.new(seed) }
  for _ in 0..5 { traffic.add_app(1) }
  traffic.running = [traffic.apps[0].main]
  for _ in 0..200 {
    [thread] = traffic.running.take() else panic("exactly one thread can run")
    if traffic.rng.chance(0.6) { traffic.call(thread) } else { traffic.end_call(thread) }
    while traffic.take_event() {}
  }

  expect traffic.refused is none
}

test "whoever dies, every call is answered once, and one-way calls keep their order" (seed: u64) {
  var traffic = Traffic.with_large_pools(seed)
  for _ in 0..600 { traffic.take_step() }
  traffic.drain()

  expect traffic.refused is none
  expect traffic.stacks.all((_, stack) => stack.is_empty())
  expect traffic.unfinished.all((_, calls) => calls.is_empty())
  expect traffic.kernel.chain_views().is_empty()
}

test "however often a process watches an object, it hears once that it has died" (
  seed: u64,
  changes_threads: Bool,
) {
  var traffic = Traffic.with_large_pools(seed)
  for _ in 0..600 {
    if traffic.rng.chance(0.2) { traffic.watch() }
    if changes_threads and traffic.rng.chance(0.2) { traffic.choose_notice_thread() }
    traffic.take_step()
  }

  traffic.drain()
  expect traffic.watched.all(((_, object)) => traffic.is_alive(object))
}

test "on small pools, whoever dies, every waiting thread is held up by one that can act" (
  seed: u64,
  has_urgent_calls: Bool,
) {
  var traffic = Traffic.with_small_pools(seed)
  if has_urgent_calls { traffic.urgent_chance = 0.4 }
  for _ in 0..600 {
    traffic.take_step()
    if traffic.rng.chance(0.3) { traffic.check_waits() }
  }

  traffic.drain()
  expect traffic.stacks.all((_, stack) => stack.is_empty())
  expect traffic.unfinished.all((_, calls) => calls.is_empty())
  expect traffic.kernel.chain_views().is_empty()
}

test "a refused call's pool gets no free thread, whatever the other requests go on to do" (
  seed: u64,
  has_urgent_calls: Bool,
) {
  var traffic = Traffic.with_small_pools(seed)
  if has_urgent_calls { traffic.urgent_chance = 0.4 }
  while traffic.refused is none { traffic.take_step() }
  (thread, app) = try traffic.refused
  queued = traffic.queued_calls(app.object)

  // The thread does nothing, just as if its call had been queued.
  traffic.running.retain(other => other != thread)
  traffic.drain()
  expect traffic.queued_calls(app.object) == queued
  expect traffic.kernel.call(thread, app.object, 0, "", has_urgent_calls) fails :would_deadlock
}

test "a pool's thread never takes other work while an urgent call is waiting for it" (seed: u64) {
  set_time_limit(120s)
  var traffic = Traffic { ..Traffic.with_small_pools(seed), urgent_chance: 0.4 }
  for _ in 0..400 {
    before = traffic.started_calls()
    traffic.take_step()
    after = traffic.started_calls()
    for call, object in after {
      if before.has(call) or traffic.urgent.has(call) { continue }

      // An object's later one-way calls are waiting for its oldest, and not for a thread.
      oldest = traffic.unfinished.get(object)?.first()
      waiting = traffic.queued_calls(object) + if oldest is some(id) { [id] } else { [] }
      expect waiting.all(other => after.has(other) or not traffic.urgent.has(other))
    }
  }
}

// These have more threads than there are calls, so nothing is queued or refused.
fn Traffic.with_large_pools(seed: u64) -> Traffic {
  var traffic = Traffic { rng: random.new(seed) }
  for _ in 0..5 { traffic.add_app(1000) }
  traffic
}

fn Traffic.with_small_pools(seed: u64) -> Traffic {
  var traffic = Traffic { rng: random.new(seed), restarted_pool_limit: 1 }
  for limit in [1, 1, 2, 2, 3] { traffic.add_app(limit) }
  traffic
}

// Once every event is taken, the threads that can act are the running ones.
fn Traffic.check_waits(edit self) {
  while @take_event() {}
  for thread, stack in @stacks {
    holders = @kernel.held_up_by(thread)
    expect holders.is_empty() == (stack.last() is not some(:made(_)))
    expect holders.all(holder => @running.has(holder))
  }
}

fn Traffic.queued_calls(self, object: ObjectId) -> List<CallId> {
  calls = @kernel.chain_views().flat_map(calls => calls)
  calls.filter(call => call.object == object and call.server is :queued).map(call => call.id)
}

// The calls that have been given a pool's thread, and their objects.
fn Traffic.started_calls(self) -> Map<CallId, ObjectId> {
  calls = @kernel.chain_views().flat_map(calls => calls)
  Map.of(calls.filter(call => call.server is :pool_thread(_)), call => (call.id, call.object))
}

fn Traffic.take_step(edit self) {
  match @rng.below(100) {
    0..=24 => if @pick_running() is some(thread) { @call(thread) }
    25..=31 => if @pick_running() is some(thread) { @send(thread) }
    32..=49 => if @pick_running() is some(thread) { @end_call(thread) }
    50..=51 => @restart_app()
    else => _ = @take_event()
  }
}

// Ends every call, and takes every event.
fn Traffic.drain(edit self) {
  loop {
    for thread in @running.take() { @end_call(thread) }
    if not @take_event() { break }
  }
}

fn Traffic.add_app(edit self, pool_limit: Size) {
  app = start(edit @kernel, "app", pool_limit)
  @apps.push(app)
  @published.push(app.object)
  @running.push(app.main)
  @own_threads.push(app.main)
  @chosen[app.process] = app.main
}

fn Traffic.restart_app(edit self) {
  app = @apps.remove(@rng.below(@apps.size))
  @kernel.kill(app.process)
  @stacks.retain((thread, _) => @kernel.process_of(thread) != app.process)
  @running.retain(thread => @kernel.process_of(thread) != app.process)
  @own_threads.retain(thread => @kernel.process_of(thread) != app.process)
  _ = @unfinished.swap_remove(app.object)
  @watched.retain(((process, _)) => process != app.process)
  @add_app(@restarted_pool_limit)
}

fn Traffic.is_alive(self, object: ObjectId) -> Bool { @apps.any(app => app.object == object) }

fn Traffic.watch(edit self) {
  watcher = @apps[@rng.below(@apps.size)]
  object = @published[@rng.below(@published.size)]
  @kernel.watch(watcher.process, object)
  @watched.add((watcher.process, object))
}

fn Traffic.choose_notice_thread(edit self) {
  var thread = @own_threads[@rng.below(@own_threads.size)]
  process = @kernel.process_of(thread)
  if @rng.chance(0.2) {
    thread = @kernel.add_thread(process)
    @own_threads.push(thread)
    @running.push(thread)
  }

  @kernel.set_notice_thread(thread)
  @chosen[process] = thread
}

// The thread that woke last is favored, so that chains get deep.
fn Traffic.pick_running(edit self) -> ThreadId? {
  if @running.is_empty() or @rng.chance(0.6) { return @running.pop() }
  @running.remove(@rng.below(@running.size))
}

fn Traffic.call(edit self, thread: ThreadId) {
  app = @apps[@rng.below(@apps.size)]
  is_urgent = @rng.chance(@urgent_chance)
  call = @kernel.call(thread, app.object, 0, "", is_urgent) catch :would_deadlock {
    @refused = (thread, app)
    @running.push(thread)
    return
  }

  if is_urgent { @urgent.add(call) }
  @callees[call] = app
  @stacks.get_or_insert(thread, []).push(:made(call))
}

fn Traffic.send(edit self, thread: ThreadId) {
  object = @apps[@rng.below(@apps.size)].object
  is_urgent = @rng.chance(@urgent_chance)
  call = @kernel.send(thread, object, 0, "", is_urgent)
  if is_urgent { @urgent.add(call) }
  @unfinished.get_or_insert(object, []).push(call)
  @running.push(thread)
}

fn Traffic.end_call(edit self, thread: ThreadId) {
  match @stacks.get_or_insert(thread, []).pop() {
    none => @running.push(thread)
    some(:serving) => @kernel.reply(thread, 0, "")
    some(:serving_one_way(object)) => {
      @kernel.finish(thread)
      @unfinished[object].remove(0)
    }
    some(:made(_)) => panic("a waiting thread was running")
  }
}

fn Traffic.take_event(edit self) -> Bool {
  (thread, event) = @kernel.next_event() else return false

  // A notice goes to a thread that's already running, and any other event wakes its thread.
  expect @running.has(thread) == (event is :death_notice(_))
  @running.push_unique(thread)

  edit stack = @stacks.get_or_insert(thread, [])
  match event {
    :call(request) => {
      expect @kernel.process_of(thread) == @callees[request.id].process
      stack.push(:serving)
    }
    :one_way(request) => {
      expect stack.is_empty() and @unfinished[request.object].first() == request.id
      stack.push(:serving_one_way(request.object))
    }
    :reply(reply) => expect stack.pop() == :made(reply.call)
    :server_died(call) => expect stack.pop() == :made(call) and not @apps.has(@callees[call])
    :death_notice(object) => {
      process = @kernel.process_of(thread)
      expect thread == @chosen[process]
      was_watched = @watched.swap_remove((process, object))
      expect was_watched and stack.is_empty() and not @is_alive(object)
    }
  }

  true
}
