// A view should only take time for what it shows. Each load here takes a fraction of a second, and
// would take most of a minute if its views took time for the rest.
import callchain { Kernel, Refusal, ThreadId }
import ./timing { App, Deadline, call_into, expect_deadlock, start, start_ring }

const count = 200_000

type Stage { kernel: Kernel, menu: App, player: App, deadline: Deadline }

// A large load that has ended.
type Past =
  | nothing
  | queued_calls
  | one_way_calls
  | deep_chain
  | ring_of_servers
  | server_death
  | callers_death

fn main() {
  timed("counts, with a long queue", long_queue)
  timed("counts, with many objects", many_objects)
  timed("counts, with many dead callers", dead_callers)
  timed("a million views, after a burst", views_after_burst)
  for past in Past.all {
    timed("every view and a refusal, after {past}", (edit stage) => {
      stage.go_through(past)
      look_at_crossing(edit stage)
    })
  }
}

fn timed(name: Str, load: fn(edit Stage) fails Refusal) {
  started = Clock.monotonic()
  deadline = Deadline.after(10s, "a view is slow")
  var kernel = Kernel.new()
  (menu, player) = (start(edit kernel, 0), start(edit kernel, 1))
  var stage = Stage { kernel, menu, player, deadline }
  load(edit stage)
  Console.print("{name}: {Clock.monotonic() - started}")
}

fn long_queue(edit stage: Stage) {
  Stage { menu, player, .. } = stage
  for round in 0..count {
    stage.expect_counts(max(round - 1, 0), 0)
    _ = stage.kernel.call(stage.kernel.add_thread(menu.process), player.object, 0, "")
    stage.deadline.check(round)
  }
}

fn many_objects(edit stage: Stage) {
  Stage { menu, player, .. } = stage
  objects = List.filled_by(count, _ => stage.kernel.publish(player.process, ""))
  for round, object in objects {
    stage.expect_counts(0, 0)
    stage.kernel.send(menu.main, object, 0, "")
    stage.kernel.finish(stage.next_thread())
    stage.deadline.check(round)
  }
}

fn dead_callers(edit stage: Stage) {
  Stage { menu, player, .. } = stage
  _ = stage.kernel.call(menu.main, player.object, 0, "")
  for round in 0..count {
    caller = stage.kernel.spawn("caller", 0)
    _ = stage.kernel.call(stage.kernel.main_thread(caller), player.object, 0, "")
    stage.expect_counts(1, 0)
    stage.kernel.kill(caller)
    stage.deadline.check(round)
  }

  stage.expect_counts(0, 0)
}

fn views_after_burst(edit stage: Stage) {
  Stage { menu, player, .. } = stage
  stage.queue_calls()
  stage.answer_all()
  for round in 0..1_000_000 {
    _ = stage.kernel.call(menu.main, player.object, 0, "")
    [[_]] = stage.kernel.chain_views() else panic("there should be one chain of one call")
    stage.answer_all()
    stage.deadline.check(round)
  }
}

// Two requests cross, and are looked at in every way that there is.
fn look_at_crossing(edit stage: Stage) {
  tuner = start(edit stage.kernel, 1)
  tuning = call_into(edit stage.kernel, stage.kernel.add_thread(stage.menu.process), tuner)
  playing = call_into(edit stage.kernel, stage.menu.main, stage.player)
  _ = stage.kernel.call(tuning, stage.player.object, 0, "")
  for round in 0..count {
    expect_deadlock(edit stage.kernel, playing, tuner)
    stage.expect_counts(1, 0)
    is_right = stage.kernel.chain_views().size == 2
      and stage.kernel.describe_chains().count("\n") == 5
      and stage.kernel.deadlock_views(playing, tuner.object).size == 2
      and stage.kernel.held_up_by(tuning) == [playing]
    if not is_right { panic("a view is wrong") }
    stage.deadline.check(round)
  }
}

fn Stage.go_through(edit self, past: Past) {
  match past {
    :nothing => {}
    :queued_calls => @queue_calls()
    :one_way_calls => for _ in 0..count {
      @kernel.send(@menu.main, @kernel.publish(@player.process, ""), 0, "")
    }
    :deep_chain => {
      var top = @menu.main
      for _ in 0..count { top = call_into(edit @kernel, top, @player) }
      @kernel.reply(top, 0, "")
      for _ in 1..count { @kernel.reply(@next_thread(), 0, "") }
    }
    :ring_of_servers => {
      ring = start_ring(edit @kernel, @menu, count)
      for app in ring.apps { @kernel.kill(app.process) }
    }
    :server_death => {
      @queue_calls()
      @kernel.kill(@player.process)
      @player = start(edit @kernel, 1)
    }
    :callers_death => {
      @queue_calls()
      @kernel.kill(@menu.process)
      @menu = start(edit @kernel, 0)
    }
  }

  @answer_all()
}

fn Stage.queue_calls(edit self) {
  for _ in 0..count {
    _ = @kernel.call(@kernel.add_thread(@menu.process), @player.object, 0, "")
  }
}

// Takes every event, and ends each call as it arrives.
fn Stage.answer_all(edit self) {
  while @kernel.next_event() is some((thread, event)) {
    if event is :call(_) { @kernel.reply(thread, 0, "") }
    if event is :one_way(_) { @kernel.finish(thread) }
  }
}

fn Stage.expect_counts(self, queued: Int, held: Int) {
  view = @kernel.pool_view(@player.process)
  if view.queued != queued or view.held != held { panic("the counts are wrong") }
}

fn Stage.next_thread(edit self) -> ThreadId { @kernel.next_event()?.0 else panic("no event") }
