// Many threads call, send and die in a random order. Unlike the model, this knows nothing of how
// calls are routed or unwound. It only keeps what each thread saw, and looks for harm.
import callchain { CallId, Event, Kernel, ObjectId, ThreadId }
import random
import ./helpers { App, start }

// What a thread is in the middle of.
type Frame = made(CallId) | serving | serving_one_way(ObjectId)

type Traffic {
  kernel: Kernel = Kernel.new(),
  rng: random.Rng,
  apps: List<App> = [],
  stacks: Map<ThreadId, List<Frame>> = Map(),
  running: List<ThreadId> = [],
  // For each object, the one-way calls that haven't finished, in sending order.
  unfinished: Map<ObjectId, List<CallId>> = Map(),
  // The app that each unanswered call went to.
  callees: Map<CallId, App> = Map(),
}

test "one request never deadlocks on pools of one thread, however it calls back" (seed: u64) {
  var traffic = Traffic { rng: random.new(seed) }
  for _ in 0..5 { traffic.add_app(1) }
  traffic.running = [traffic.apps[0].main]
  for _ in 0..200 {
    [thread] = traffic.running.take() else panic("exactly one thread can run")
    if traffic.rng.chance(0.6) { traffic.call(thread) } else { traffic.end_call(thread) }
    while traffic.take_event() {}
  }
}

test "whoever dies, every call is answered once, and one-way calls keep their order" (seed: u64) {
  var traffic = Traffic { rng: random.new(seed) }

  // Requests that cross can fill each other's pools, so these have more threads than there are
  // calls.
  for _ in 0..5 { traffic.add_app(1000) }
  for _ in 0..600 {
    match traffic.rng.below(100) {
      0..=24 => if traffic.pick_running() is some(thread) { traffic.call(thread) }
      25..=31 => if traffic.pick_running() is some(thread) { traffic.send(thread) }
      32..=49 => if traffic.pick_running() is some(thread) { traffic.end_call(thread) }
      50..=51 => traffic.restart_app()
      else => _ = traffic.take_event()
    }
  }

  loop {
    for thread in traffic.running.take() { traffic.end_call(thread) }
    if not traffic.take_event() { break }
  }

  expect traffic.stacks.all((_, stack) => stack.is_empty())
  expect traffic.unfinished.all((_, calls) => calls.is_empty())
  expect traffic.kernel.chain_views().is_empty()
}

fn Traffic.add_app(edit self, pool_limit: Size) {
  app = start(edit @kernel, "app", pool_limit)
  @apps.push(app)
  @running.push(app.main)
}

fn Traffic.restart_app(edit self) {
  app = @apps.remove(@rng.below(@apps.size))
  @kernel.kill(app.process)
  @stacks.retain((thread, _) => @kernel.process_of(thread) != app.process)
  @running.retain(thread => @kernel.process_of(thread) != app.process)
  _ = @unfinished.swap_remove(app.object)
  @add_app(1000)
}

// The thread that woke last is favored, so that chains get deep.
fn Traffic.pick_running(edit self) -> ThreadId? {
  if @running.is_empty() or @rng.chance(0.6) { return @running.pop() }
  @running.remove(@rng.below(@running.size))
}

fn Traffic.call(edit self, thread: ThreadId) {
  app = @apps[@rng.below(@apps.size)]
  call = @kernel.call(thread, app.object, 0, "")
  @callees[call] = app
  @stacks.get_or_insert(thread, []).push(:made(call))
}

fn Traffic.send(edit self, thread: ThreadId) {
  object = @apps[@rng.below(@apps.size)].object
  call = @kernel.send(thread, object, 0, "")
  @unfinished.get_or_insert(object, []).push(call)
  @running.push(thread)
}

fn Traffic.end_call(edit self, thread: ThreadId) {
  match @stacks.get_or_insert(thread, []).pop() {
    none => @running.push(thread)
    some(:serving) => @kernel.reply(thread, 0, "")
    some(:serving_one_way(object)) => {
      @kernel.finish(thread)
      @unfinished[object].remove(0)
    }
    some(:made(_)) => panic("a waiting thread was running")
  }
}

fn Traffic.take_event(edit self) -> Bool {
  (thread, event) = @kernel.next_event() else return false
  expect not @running.has(thread)
  @running.push(thread)

  edit stack = @stacks.get_or_insert(thread, [])
  match event {
    :call(request) => {
      expect @kernel.process_of(thread) == @callees[request.id].process
      stack.push(:serving)
    }
    :one_way(request) => {
      expect stack.is_empty() and @unfinished[request.object].first() == request.id
      stack.push(:serving_one_way(request.object))
    }
    :reply(reply) => expect stack.pop() == :made(reply.call)
    :server_died(call) => expect stack.pop() == :made(call) and not @apps.has(@callees[call])
    :death_notice(_) => panic("nobody is watching")
  }

  true
}
