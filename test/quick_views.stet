// A view should only take time for what it shows. Each load here takes a fraction of a second, and
// would take most of a minute if its views took time for the rest.
import callchain { Kernel, ObjectId, ProcessId, Refusal, ThreadId }

const count = 200_000

type App { process: ProcessId, main: ThreadId, object: ObjectId }

type Stage { kernel: Kernel, menu: App, player: App, deadline: MonotonicTime }

fn main() {
  timed("counts, with a long queue", long_queue)
  timed("counts, with many objects", many_objects)
  timed("counts, with many dead callers", dead_callers)
  timed("a million views, after a burst", views_after_burst)
}

fn timed(name: Str, load: fn(edit Stage) fails Refusal) {
  started = Clock.monotonic()
  var kernel = Kernel.new()
  (menu, player) = (start(edit kernel, 0), start(edit kernel, 1))
  var stage = Stage { kernel, menu, player, deadline: started + 10s }
  load(edit stage)
  Console.print("{name}: {Clock.monotonic() - started}")
}

fn long_queue(edit stage: Stage) {
  Stage { menu, player, .. } = stage
  for round in 0..count {
    stage.expect_counts(max(round - 1, 0), 0)
    _ = stage.kernel.call(stage.kernel.add_thread(menu.process), player.object, 0, "")
    stage.check_time(round)
  }
}

fn many_objects(edit stage: Stage) {
  Stage { menu, player, .. } = stage
  objects = List.filled_by(count, _ => stage.kernel.publish(player.process, ""))
  for round, object in objects {
    stage.expect_counts(0, 0)
    stage.kernel.send(menu.main, object, 0, "")
    stage.kernel.finish(stage.next_thread())
    stage.check_time(round)
  }
}

fn dead_callers(edit stage: Stage) {
  Stage { menu, player, .. } = stage
  _ = stage.kernel.call(menu.main, player.object, 0, "")
  for round in 0..count {
    caller = stage.kernel.spawn("caller", 0)
    _ = stage.kernel.call(stage.kernel.main_thread(caller), player.object, 0, "")
    stage.expect_counts(1, 0)
    stage.kernel.kill(caller)
    stage.check_time(round)
  }

  stage.expect_counts(0, 0)
}

fn views_after_burst(edit stage: Stage) {
  Stage { menu, player, .. } = stage
  stage.queue_calls()
  stage.answer_all()
  for round in 0..1_000_000 {
    _ = stage.kernel.call(menu.main, player.object, 0, "")
    [[_]] = stage.kernel.chain_views() else panic("there should be one chain of one call")
    stage.answer_all()
    stage.check_time(round)
  }
}

fn Stage.queue_calls(edit self) {
  for _ in 0..count {
    _ = @kernel.call(@kernel.add_thread(@menu.process), @player.object, 0, "")
  }
}

// Takes every event, and ends each call as it arrives.
fn Stage.answer_all(edit self) {
  while @kernel.next_event() is some((thread, event)) {
    if event is :call(_) { @kernel.reply(thread, 0, "") }
  }
}

fn Stage.expect_counts(self, queued: Int, held: Int) {
  view = @kernel.pool_view(@player.process)
  if view.queued != queued or view.held != held { panic("the counts are wrong") }
}

fn Stage.check_time(self, round: Int) {
  if round % 1000 == 0 and Clock.monotonic() > @deadline { panic("a view is slow") }
}

fn Stage.next_thread(edit self) -> ThreadId { @kernel.next_event()?.0 else panic("no event") }

fn start(edit kernel: Kernel, pool_limit: Size) -> App {
  process = kernel.spawn("app", pool_limit)
  App { process, main: kernel.main_thread(process), object: kernel.publish(process, "object") }
}
