import callchain { CallId, CallView, Kernel, ObjectId, ProcessId, Refusal, ThreadId }
import random
import ./model { Model }

type PoolLimit = Int where 0 <= it <= 3

// Each u8 picks one of the things that exist at that step, and each Bool marks a call as urgent.
type Step =
  | call(Actor, u8, Bool)
  | send(Actor, u8, Bool)
  | reply(Actor)
  | finish(Actor)
  | receive(u8)
  | next_event
  | watch(u8, u8)
  | set_notice_thread(Actor)
  | restart(u8, PoolLimit)

// Picking from all the threads mostly gives refusals, so the first two make the chains grow.
type Actor = last_woken | running(u8) | anyone(u8)

type Outcome =
  | started(CallId)
  | chains(List<List<CallView>>)
  | threads(List<ThreadId>)
  | refused(Refusal)

type Pair { kernel: Kernel, model: Model, alive: List<ProcessId> = [], last_woken: ThreadId = 0 }

test "the kernel agrees with the model" (steps: List<Step>) { compare(steps) }

// Generated lists are short, and seldom have a death in the middle of a deep chain.
test "the kernel agrees with the model on long, busy runs" (seed: u64) {
  set_time_limit(120s)
  var rng = random.new(seed)
  compare(List.filled_by(400, _ => busy_step(edit rng)))
}

// Following one thread makes a deep chain, and moving between them makes requests that cross.
test "the kernel agrees with the model when many requests compete for the pools" (seed: u64) {
  set_time_limit(120s)
  var rng = random.new(seed)
  compare(List.filled_by(400, _ => busy_step(edit rng, follow_chance: 0.1)))
}

test "the kernel agrees with the model when some of the competing calls are urgent" (seed: u64) {
  set_time_limit(120s)
  var rng = random.new(seed)
  compare(List.filled_by(400, _ => busy_step(edit rng, follow_chance: 0.1, urgent_chance: 0.4)))
}

fn busy_step(edit rng: random.Rng, follow_chance: F64 = 0.7, urgent_chance: F64 = 0.0) -> Step {
  first = u8(rng.below(256))
  second = u8(rng.below(256))
  actor = if rng.chance(follow_chance) { Actor.last_woken } else { :running(first) }
  match rng.below(104) {
    0..=25 => :call(actor, second, rng.chance(urgent_chance))
    26..=29 => :send(actor, second, rng.chance(urgent_chance))
    30..=49 => :reply(actor)
    50..=54 => :finish(actor)
    55..=57 => :receive(first)
    58..=59 => :watch(first, second)
    60..=61 => :restart(first, rng.below(4))
    62..=65 => :set_notice_thread(if rng.chance(0.5) { actor } else { :anyone(first) })
    else => :next_event
  }
}

fn compare(steps: [Step]) {
  var pair = Pair { kernel: Kernel.new(), model: Model {} }
  for limit in [0, 1, 1, 2, 3] { pair.spawn(limit) }
  for at, step in steps {
    pair.take_step(step, u32(at))
    expect pair.kernel.chain_views() == pair.model.chain_views()
    for process in pair.alive {
      expect pair.kernel.pool_view(process) == pair.model.pool_view(process)
    }

    // The model is slow to answer this, so the threads take turns.
    thread = ThreadId(at % pair.model.threads.size)
    expect outcome(() => :threads(pair.kernel.held_up_by(thread)))
      == outcome(() => :threads(pair.model.held_up_by(thread)))
  }
}

fn Pair.spawn(edit self, limit: Size) {
  process = @kernel.spawn("app", limit)
  expect process == @model.spawn(limit)
  expect @kernel.add_thread(process) == @model.add_thread(process, false)
  for _ in 0..2 {
    expect Int(@kernel.publish(process, "object")) == @model.owners.size
    @model.owners.push(process)
  }

  @alive.push(process)
}

fn Pair.take_step(edit self, step: Step, code: u32) {
  payload = code.le_bytes()
  match step {
    :call(actor, pick, is_urgent) => {
      (thread, object) = (@thread(actor), @object(pick))
      expect outcome(() => :chains(@kernel.deadlock_views(thread, object)))
        == outcome(() => :chains(@model.deadlock_views(thread, object)))

      real = outcome(() => :started(@kernel.call(thread, object, code, payload, is_urgent)))
      expect real == outcome(() => :started(@model.call(thread, object, code, payload, is_urgent)))
      if real is :started(_) {
        expect @kernel.held_up_by(thread) == @model.held_up_by(thread)
      }
    }
    :send(actor, pick, is_urgent) => {
      (thread, object) = (@thread(actor), @object(pick))
      real = outcome(() => :started(@kernel.send(thread, object, code, payload, is_urgent)))
      expect real == outcome(() => :started(@model.send(thread, object, code, payload, is_urgent)))
    }
    :reply(actor) => {
      thread = @thread(actor)
      expect refusal_of(() => @kernel.reply(thread, code, payload))
        == refusal_of(() => @model.reply(thread, code, payload))
    }
    :finish(actor) => {
      thread = @thread(actor)
      expect refusal_of(() => @kernel.finish(thread)) == refusal_of(() => @model.finish(thread))
    }
    :receive(pick) => {
      thread = @thread(:anyone(pick))
      expect @kernel.receive(thread) == @model.receive(thread)
    }
    :next_event => if @kernel.next_event() is some((thread, event)) {
      expect not @threads().any(other => @model.is_ahead(other, thread))
      expect @model.receive(thread) == event
      @last_woken = thread
    } else {
      expect not @threads().any(thread => @model.has_event(thread))
    }
    :watch(watcher, pick) => {
      (process, object) = (picked(@alive, watcher), @object(pick))
      @kernel.watch(process, object)
      @model.watch(process, object)
    }
    :set_notice_thread(actor) => {
      thread = @thread(actor)
      expect refusal_of(() => @kernel.set_notice_thread(thread))
        == refusal_of(() => @model.set_notice_thread(thread))
    }
    :restart(pick, limit) => {
      process = @alive.remove(Int(pick) % @alive.size)
      @kernel.kill(process)
      @model.kill(process)
      @spawn(limit)
    }
  }
}

fn outcome(action: fn() -> Outcome fails Refusal) -> Outcome {
  action() catch refusal { :refused(refusal) }
}

fn refusal_of(action: fn() fails Refusal) -> Refusal? {
  action() catch refusal { return refusal }
  none
}

fn Pair.threads(self) -> List<ThreadId> { List.filled_by(@model.threads.size, at => ThreadId(at)) }

fn Pair.thread(self, actor: Actor) -> ThreadId {
  match actor {
    :last_woken => @last_woken
    :running(pick) =>
      picked(@threads().filter(thread => @model.is_running(thread)) + [@last_woken], pick)
    :anyone(pick) => picked(@threads(), pick)
  }
}

// Most picks are objects of living processes.
fn Pair.object(self, pick: u8) -> ObjectId {
  objects = List.filled_by(@model.owners.size, at => ObjectId(at))
  picked(objects.filter(object => pick >= 240 or @alive.has(@model.owners[Int(object)])), pick)
}

fn picked<T: Copy>(items: [T], pick: u8) -> T { items[Int(pick) % items.size] }
