// Whatever happens at the top of a chain should take no longer for the calls that are below it.
// This plays the same random calls, replies and deaths on a shallow chain and on a deep one.
import callchain { Kernel, ThreadId }
import random
import ./timing { App, Deadline, call_into, receiver, start }

const episodes = 50_000

// What the chain has been through, before the episodes begin.
type History = no_death | error_given | error_held

type Stage { kernel: Kernel, members: List<App>, top: ThreadId }

fn main() {
  for history in History.all {
    shallow = time_episodes(history, 10, forever)

    // A search of the whole chain would make it thousands of times slower, so this allows for
    // noise.
    deep = time_episodes(history, 500_000, shallow * 10 + 10s)
    Console.print("{history}: {shallow} on a shallow chain, and {deep} on a deep one")
  }
}

fn time_episodes(history: History, depth: Size, limit: Duration) -> Duration {
  var stage = build_chain(history, depth), rng = random.new(1)
  started = Clock.monotonic()
  deadline = Deadline.after(limit, "with {history}, depth slows the kernel down")
  for episode in 0..episodes {
    stage.play_episode(edit rng)
    deadline.check(episode)
  }

  Clock.monotonic() - started
}

// The members join one by one, and then the last two call each other.
fn build_chain(history: History, depth: Size) -> Stage {
  var kernel = Kernel.new()
  members = List.filled_by(5, _ => start(edit kernel, 1))
  doomed = start(edit kernel, 1)

  var top = members[0].main
  if history is :error_held { top = call_into(edit kernel, top, doomed) }
  for app in members { top = call_into(edit kernel, top, app) }
  for level in 0..depth { top = call_into(edit kernel, top, members[3 + level % 2]) }
  if history is :error_given { _ = call_into(edit kernel, top, doomed) }

  if history is not :no_death { kernel.kill(doomed.process) }
  if (kernel.next_event() is not none) != (history is :error_given) { panic("the wrong history") }
  Stage { kernel, members, top }
}

// Makes a few nested calls to members and to new helpers, kills some of the helpers, and then has
// every call answered.
fn Stage.play_episode(edit self, edit rng: random.Rng) {
  var helpers = List<App>()
  first_call = @kernel.call(@top, @pick_callee(edit helpers, edit rng).object, 0, "")
  var innermost = receiver(edit @kernel)
  for _ in 0..rng.below(5) {
    callee = @pick_callee(edit helpers, edit rng)
    innermost = call_into(edit @kernel, innermost, callee)
  }

  // The innermost call is either queued for a helper that dies, or else running.
  var is_running = rng.chance(0.8)
  if not is_running {
    busy = start(edit @kernel, 1)
    @kernel.send(busy.main, busy.object, 0, "")
    _ = @kernel.call(innermost, busy.object, 0, "")
    @kernel.kill(busy.process)
  }

  rng.shuffle(edit helpers)
  for helper in helpers[..rng.below(helpers.size + 1)] {
    @kernel.kill(helper.process)
    if @kernel.process_of(innermost) == helper.process { is_running = false }
  }

  if is_running { @kernel.reply(innermost, 0, "") }
  while @kernel.next_event() is some((thread, event)) {
    answered = match event {
      :reply(reply) => reply.call
      :server_died(call) => call
      else => panic("expected an answer, but got {event}")
    }

    if answered != first_call { @kernel.reply(thread, 0, "") }
  }
}

fn Stage.pick_callee(edit self, edit helpers: List<App>, edit rng: random.Rng) -> App {
  if rng.chance(0.7) { return @members[rng.below(@members.size)] }
  helper = start(edit @kernel, 1)
  helpers.push(helper)
  helper
}
