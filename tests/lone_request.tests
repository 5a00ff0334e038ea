// One request runs alone, while processes crash and are restarted. No pool has a thread to spare,
// so a callback that misses the thread that's waiting is refused, or is queued for good.
import callchain { CallId, Event, Kernel, ThreadId }
import random
import ./helpers { App, all_events, call_into, empty_reply, receiver_of, start }

type Call { id: CallId, caller: ThreadId?, callee: App }

type LoneRequest {
  kernel: Kernel,
  rng: random.Rng,
  apps: List<App>,  // The living ones. The first has no pool.
  open: List<Call>,
  running: ThreadId,
}

type Beginning = by_call | by_send

test "a request that runs alone gets its callbacks and its answers, whoever dies" (
  seed: u64,
  beginning: Beginning,
) {
  var request = LoneRequest.begin(seed, beginning), steps = 0
  while not request.open.is_empty() {
    steps += 1
    match request.rng.below(10) {
      0..=5 if steps < 100 => request.call()
      6 => request.restart_app()
      else => request.end_call()
    }

    ids = request.open.map(call => call.id)
    expect request.kernel.chain_views().map(calls => calls.map(call => call.id))
      == if ids.is_empty() { [] } else { [ids] }
  }
}

fn pool_limit(position: Size) -> Size {
  if position == 0 { 0 } else { 1 }
}

fn LoneRequest.begin(seed: u64, beginning: Beginning) -> LoneRequest {
  var kernel = Kernel.new()
  apps = List.filled_by(6, at => start(edit kernel, "app", pool_limit(at)))
  (sender, callee) = (apps[0].main, apps[1])
  first = match beginning {
    :by_call => Call { id: kernel.call(sender, callee.object, 0, ""), caller: sender, callee }
    :by_send => Call { id: kernel.send(sender, callee.object, 0, ""), caller: none, callee }
  }

  running = receiver_of(edit kernel, first.id)
  LoneRequest { kernel, rng: random.new(seed), apps, open: [first], running }
}

fn LoneRequest.call(edit self) {
  at = @rng.below(@apps.size)
  callee = @apps[at]
  threads = @open.filter_map(call => call.caller) + [@running]
  waiting = threads.first_where(thread => @kernel.process_of(thread) == callee.process)
  if waiting is none and pool_limit(at) == 0 {
    expect @kernel.call(@running, callee.object, 0, "") fails :no_pool
    return
  }

  served = call_into(edit @kernel, @running, callee)
  expect waiting is none or waiting == served.thread
  @open.push(Call { id: served.call, caller: @running, callee })
  @running = served.thread
}

fn LoneRequest.end_call(edit self) {
  call = @open.pop() else panic("the request is over")
  if call.caller is none { @kernel.finish(@running) } else { @kernel.reply(@running, 0, "") }
  if @living_caller(call) is some(caller) {
    @expect_answer(caller, empty_reply(call.id))
  } else {
    @expect_due_error()
  }
}

fn LoneRequest.restart_app(edit self) {
  at = @rng.below(@apps.size)
  @kernel.kill(@apps[at].process)
  @apps[at] = start(edit @kernel, "app", pool_limit(at))
  @expect_due_error()
}

// A call to a dead server ends as soon as no call is open above it, and no sooner.
fn LoneRequest.expect_due_error(edit self) {
  while @open.last() is some(call) and not @apps.has(call.callee) {
    _ = @open.pop()
    if @living_caller(call) is some(caller) { return @expect_answer(caller, :server_died(call.id)) }
  }

  expect @kernel.next_event() is none
}

fn LoneRequest.expect_answer(edit self, caller: ThreadId, answer: Event) {
  expect all_events(edit @kernel) == [(caller, answer)]
  @running = caller
}

fn LoneRequest.living_caller(self, call: Call) -> ThreadId? {
  process = @kernel.process_of(try call.caller)
  if @apps.any(app => app.process == process) { call.caller } else { none }
}
