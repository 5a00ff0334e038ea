// Requests that cross are refused and tried again. Through a turnstile, they have to get through.
import callchain { CallId, Event, Kernel, ObjectId, ThreadId, Turnstile }
import random
import ./helpers { App, start }

const ok: u32 = 0
const busy: u32 = 1

// A call, and the calls that its server makes before it answers.
data Plan {
  object: ObjectId,
  then: List<Plan> = [],
  is_urgent: Bool = false,
  is_one_way: Bool = false,
}

// A plan, and the thread that makes its call.
data Job { thread: ThreadId, plan: Plan, was_refused: Bool = false }

// A job whose call a thread is running, and how many of the plan's own calls it has made.
type Frame { job: Job, made: Size = 0 }

// README.md says to use a turnstile, since trying again at once may never succeed.
type Retrying = through_turnstile | at_once

type Run {
  kernel: Kernel,
  turnstile: Turnstile<Job> = Turnstile.new(),
  retrying: Retrying = :through_turnstile,
  menu: App,
  servers: List<App>,
  jobs: Map<CallId, Job> = Map(),
  stacks: Map<ThreadId, List<Frame>> = Map(),
  // These clients make their request again as soon as it succeeds.
  endless: Set<ThreadId> = Set(),
  successes: List<ThreadId> = [],
  refusals: Size = 0,
  recoveries: Size = 0,  // This counts the requests that were refused, and then succeeded.
}

test "a request gets through when two urgent ones cross it" {
  var run = Run.new([1, 1])
  (tuner, player) = (run.servers[0].object, run.servers[1].object)
  a = run.add_client(through([tuner, player]))
  b = run.add_client(Plan { ..through([player, tuner]), is_urgent: true })
  c = run.add_client(Plan { ..through([player, tuner]), is_urgent: true })

  run.play(1000)
  expect run.refusals > 0 and run.successes.sorted() == [a, b, c]
  expect run.kernel.chain_views().is_empty()
}

test "three requests get through a ring of three servers" {
  var run = Run.new([1, 1, 1])
  (tuner, player, mixer) = (run.servers[0].object, run.servers[1].object, run.servers[2].object)
  a = run.add_client(through([tuner, player, mixer]))
  b = run.add_client(through([player, mixer, tuner]))
  c = run.add_client(through([mixer, tuner, player]))

  run.play(1000)
  expect run.refusals > 0 and run.successes.sorted() == [a, b, c]
  expect run.kernel.chain_views().is_empty()
}

test "a request gets through against steady traffic, which then carries on" {
  var run = Run.new([1, 1])
  (tuner, player) = (run.servers[0].object, run.servers[1].object)
  others = List.filled_by(4, _ => run.add_client(through([tuner, player])))
  run.endless.extend(others)
  run.play(each(0..12))
  a = run.add_client(Plan { object: player, then: [through([run.menu.object]), through([tuner])] })

  run.play(1000)
  at = run.successes.find(a) else panic("the request never got through")
  expect run.refusals > 0 and others.all(other => run.successes[at..].has(other))
}

test "whatever the servers and the traffic, a request that's refused succeeds on its next try" (
  seed: u64,
  has_one_way_calls: Bool,
  is_in_order: Bool,
) {
  set_time_limit(120s)
  var rng = random.new(seed)
  var run = Run.new(List.filled_by(2 + rng.below(4), _ => 1 + rng.below(2)))
  for _ in 0..2 + rng.below(10) {
    plan = run.draw_plan(edit rng, 3, if has_one_way_calls { 0.2 } else { 0.0 })
    run.endless.add(run.add_client(plan))
  }

  // Those that were refused early have to get through while the traffic goes on.
  for _ in 0..200 { run.play_one(edit rng, is_in_order) }
  refused = run.refusals
  for _ in 0..20_000 {
    if run.recoveries < refused { run.play_one(edit rng, is_in_order) }
  }

  expect run.recoveries >= refused

  // Once it stops, so do all the rest.
  run.endless.clear()
  for _ in 0..20_000 { run.play_one(edit rng, is_in_order) }
  expect run.recoveries == run.refusals and run.kernel.chain_views().is_empty()
}

// This is no promise of the kernel's. It relies on the random schedule, which sooner or later lets
// each request by. In `next_event`'s order, such clients can keep each other refused forever.
test "on a random schedule, even requests that are tried again at once get through" (seed: u64) {
  requests_each = 20
  var rng = random.new(seed), run = Run { ..Run.new([4, 4]), retrying: :at_once }
  (tuner, player) = (run.servers[0].object, run.servers[1].object)
  plans = [through([tuner, player]), through([player, tuner])]
  clients = List.filled_by(16, _ => run.add_client(plans[rng.below(2)]))

  var ready = List<(ThreadId, Event)>()
  for _ in 0..1_000_000 {
    while run.kernel.next_event() is some(next) { ready.push(next) }
    if ready.is_empty() { break }
    (thread, event) = ready.swap_remove(rng.below(ready.size))
    earlier = run.successes.size
    run.handle(thread, event)
    if run.successes.size > earlier and run.successes_of(thread) < requests_each {
      run.make(Job { thread, plan: plans[rng.below(2)] })
    }
  }

  expect clients.all(client => run.successes_of(client) == requests_each)
  expect run.kernel.chain_views().is_empty()
  for server in run.servers { expect run.kernel.pool_view(server.process).threads <= 4 }
}

// A server may call any other, itself or one that's waiting for it.
fn Run.draw_plan(self, edit rng: random.Rng, depth: Int, one_way_chance: F64) -> Plan {
  calls = if depth == 0 { 0 } else { rng.below(3) }
  Plan {
    object: @servers[rng.below(@servers.size)].object,
    then: List.filled_by(calls, _ => @draw_plan(edit rng, depth - 1, one_way_chance)),
    is_urgent: rng.chance(0.4),
    is_one_way: rng.chance(one_way_chance),
  }
}

// Each server calls the next.
fn through(objects: [ObjectId]) -> Plan {
  Plan { object: objects[0], then: if objects.size > 1 { [through(objects[1..])] } else { [] } }
}

fn Run.new(pool_limits: [Size]) -> Run {
  var kernel = Kernel.new()
  menu = start(edit kernel, "menu", 0)
  servers = pool_limits.map(limit => start(edit kernel, "server", limit))
  Run { kernel, menu, servers }
}

fn Run.add_client(edit self, plan: Plan) -> ThreadId {
  thread = @kernel.add_thread(@menu.process)
  @turnstile.add(Job { thread, plan })
  @start_requests()
  thread
}

// Plays this many events, or as many as there are.
fn Run.play(edit self, events: Size) {
  for _ in 0..events {
    (thread, event) = @kernel.next_event() else return
    @handle(thread, event)
  }
}

// Plays the next event, or else that of a thread that's picked at random, if it has one.
fn Run.play_one(edit self, edit rng: random.Rng, is_in_order: Bool) {
  if is_in_order or @stacks.is_empty() or rng.chance(0.3) { return @play(1) }
  thread = @stacks.keys()[rng.below(@stacks.size)]
  if @kernel.receive(thread) is some(event) { @handle(thread, event) }
}

fn Run.start_requests(edit self) {
  while @turnstile.next(@kernel) is some(job) { @make(job) }
}

fn Run.make(edit self, job: Job) {
  Plan { object, is_urgent, is_one_way, .. } = job.plan
  call = if is_one_way {
    @kernel.send(job.thread, object, 0, "", is_urgent)
  } else {
    @kernel.call(job.thread, object, 0, "", is_urgent)
  }

  @jobs[call] = job
}

fn Run.handle(edit self, thread: ThreadId, event: Event) {
  edit stack = @stacks.get_or_insert(thread, [])
  match event {
    :call(request) | :one_way(request) => {
      stack.push(Frame { job: @jobs[request.id] })
      @carry_on(thread)
    }
    :reply(reply) if stack.is_empty() => @end_request(@jobs[reply.call], reply.code)
    :reply(reply) => if reply.code == ok { @carry_on(thread) } else { @answer(thread, busy) }
    :server_died(_) | :death_notice(_) => panic("nothing here dies")
  }

  @start_requests()
}

// Has a server make its next call, or answer if it has made them all.
fn Run.carry_on(edit self, thread: ThreadId) {
  edit frame = @stacks[thread].last() else panic("the thread is running a call")
  plan = copy frame.job.plan.then.get(frame.made) else return @answer(thread, ok)
  frame.made += 1
  if plan.is_one_way {
    // That's a new request, so it's sent by a thread that's always free.
    sender = @servers.first_where(server => server.process == @kernel.process_of(thread))
    @turnstile.add(Job { thread: sender?.main else panic("only a server sends"), plan })
    @carry_on(thread)
  } else {
    @make(Job { thread, plan }) catch :would_deadlock { @answer(thread, busy) }
  }
}

fn Run.answer(edit self, thread: ThreadId, code: u32) {
  Frame { job, .. } = @stacks[thread].pop() else panic("the thread is running a call")
  if job.plan.is_one_way {
    @kernel.finish(thread)
    @end_request(job, code)
  } else {
    @kernel.reply(thread, code, "")
  }
}

fn Run.end_request(edit self, job: Job, code: u32) {
  if code == busy {
    @refusals += 1
    return @retry(job)
  }

  @successes.push(job.thread)
  if job.was_refused { @recoveries += 1 }
  if @endless.has(job.thread) { @turnstile.add(Job { ..job, was_refused: false }) }
}

fn Run.retry(edit self, job: Job) {
  match @retrying {
    :through_turnstile => {
      expect not job.was_refused
      @turnstile.retry(Job { ..job, was_refused: true })
    }
    :at_once => @make(job)
  }
}

fn Run.successes_of(self, client: ThreadId) -> Size { @successes.count(thread => thread == client) }
