// Requests that cross are tried again as README.md says, and have to get through.
import callchain { CallId, Event, Kernel, ObjectId, ThreadId }
import ./helpers { App, start }

const ok: u32 = 0
const busy: u32 = 1

// A call, and the calls that its server makes before it answers.
data Plan { object: ObjectId, then: List<Plan> = [], is_urgent: Bool = false }

// A plan, and the thread that makes its call.
data Job { thread: ThreadId, plan: Plan }

// A job whose call a thread is running, and how many of the plan's own calls it has made.
type Frame { job: Job, made: Size = 0 }

type Run {
  kernel: Kernel,
  menu: App,
  servers: List<App>,
  jobs: Map<CallId, Job> = Map(),
  stacks: Map<ThreadId, List<Frame>> = Map(),
  // These clients make their request again as soon as it succeeds.
  endless: Set<ThreadId> = Set(),
  successes: List<ThreadId> = [],
  refusals: Size = 0,
}

test "a request gets through when two urgent ones cross it" {
  var run = Run.new([1, 1])
  (tuner, player) = (run.servers[0].object, run.servers[1].object)
  a = run.add_client(through([tuner, player]))
  b = run.add_client(Plan { ..through([player, tuner]), is_urgent: true })
  c = run.add_client(Plan { ..through([player, tuner]), is_urgent: true })

  run.play(1000)
  expect run.refusals > 0 and run.successes.sorted() == [a, b, c]
  expect run.kernel.chain_views().is_empty()
}

test "three requests get through a ring of three servers" {
  var run = Run.new([1, 1, 1])
  (tuner, player, mixer) = (run.servers[0].object, run.servers[1].object, run.servers[2].object)
  a = run.add_client(through([tuner, player, mixer]))
  b = run.add_client(through([player, mixer, tuner]))
  c = run.add_client(through([mixer, tuner, player]))

  run.play(1000)
  expect run.refusals > 0 and run.successes.sorted() == [a, b, c]
  expect run.kernel.chain_views().is_empty()
}

test "a request gets through against steady traffic, which then carries on" {
  var run = Run.new([1, 1])
  (tuner, player) = (run.servers[0].object, run.servers[1].object)
  others = List.filled_by(4, _ => run.add_client(through([tuner, player])))
  run.endless.extend(others)
  run.play(each(0..12))
  a = run.add_client(Plan { object: player, then: [through([run.menu.object]), through([tuner])] })

  run.play(1000)
  at = run.successes.find(a) else panic("the request never got through")
  expect run.refusals > 0 and others.all(other => run.successes[at..].has(other))
}

// Each server calls the next.
fn through(objects: [ObjectId]) -> Plan {
  Plan { object: objects[0], then: if objects.size > 1 { [through(objects[1..])] } else { [] } }
}

fn Run.new(pool_limits: [Size]) -> Run {
  var kernel = Kernel.new()
  menu = start(edit kernel, "menu", 0)
  servers = pool_limits.map(limit => start(edit kernel, "server", limit))
  Run { kernel, menu, servers }
}

fn Run.add_client(edit self, plan: Plan) -> ThreadId {
  thread = @kernel.add_thread(@menu.process)
  @make(Job { thread, plan })
  thread
}

// Plays this many events, or as many as there are.
fn Run.play(edit self, events: Size) {
  for _ in 0..events {
    (thread, event) = @kernel.next_event() else return
    @handle(thread, event)
  }
}

fn Run.make(edit self, job: Job) {
  call = @kernel.call(job.thread, job.plan.object, 0, "", job.plan.is_urgent)
  @jobs[call] = job
}

fn Run.handle(edit self, thread: ThreadId, event: Event) {
  edit stack = @stacks.get_or_insert(thread, [])
  match event {
    :call(request) => {
      stack.push(Frame { job: @jobs[request.id] })
      @carry_on(thread)
    }
    :reply(reply) if stack.is_empty() => @end_request(@jobs[reply.call], reply.code)
    :reply(reply) => if reply.code == ok { @carry_on(thread) } else { @answer(thread, busy) }
    :one_way(_) | :server_died(_) | :death_notice(_) => panic("nothing here sends or dies")
  }
}

// Has a server make its next call, or answer if it has made them all.
fn Run.carry_on(edit self, thread: ThreadId) {
  edit frame = @stacks[thread].last() else panic("the thread is running a call")
  plan = copy frame.job.plan.then.get(frame.made) else return @answer(thread, ok)
  frame.made += 1
  @make(Job { thread, plan }) catch :would_deadlock { @answer(thread, busy) }
}

fn Run.answer(edit self, thread: ThreadId, code: u32) {
  @stacks[thread].pop()
  @kernel.reply(thread, code, "")
}

fn Run.end_request(edit self, job: Job, code: u32) {
  if code == busy {
    @refusals += 1
    @make(job)
    return
  }

  @successes.push(job.thread)
  if @endless.has(job.thread) { @make(job) }
}
