import callchain { Kernel }
import ./helpers { all_events, call_into, empty_reply, start }

test "each watcher gets one notice for each object, and nobody else gets any" {
  var kernel = Kernel.new()
  menu = start(edit kernel, "menu", 0)
  player = start(edit kernel, "player", 0)
  _ = start(edit kernel, "clock", 0)
  tuner = start(edit kernel, "tuner", 1)
  guide = kernel.publish(tuner.process, "guide")
  kernel.watch(menu.process, tuner.object)
  kernel.watch(menu.process, tuner.object)
  kernel.watch(menu.process, guide)
  kernel.watch(player.process, guide)
  kernel.watch(tuner.process, guide)
  expect kernel.next_event() is none

  kernel.kill(tuner.process)
  expect all_events(edit kernel) == [
    (menu.main, :death_notice(tuner.object)),
    (menu.main, :death_notice(guide)),
    (player.main, :death_notice(guide)),
  ]
}

test "a watch that comes too late gets its notice at once" {
  var kernel = Kernel.new()
  menu = start(edit kernel, "menu", 0)
  tuner = start(edit kernel, "tuner", 1)
  kernel.kill(tuner.process)
  kernel.watch(menu.process, tuner.object)
  expect all_events(edit kernel) == [(menu.main, :death_notice(tuner.object))]
}

test "watching again before the notice is received still gives one notice" {
  var kernel = Kernel.new()
  menu = start(edit kernel, "menu", 0)
  tuner = start(edit kernel, "tuner", 1)
  kernel.watch(menu.process, tuner.object)
  kernel.kill(tuner.process)
  kernel.watch(menu.process, tuner.object)
  expect all_events(edit kernel) == [(menu.main, :death_notice(tuner.object))]

  // That watch is over, so this is a new one.
  kernel.watch(menu.process, tuner.object)
  expect all_events(edit kernel) == [(menu.main, :death_notice(tuner.object))]
}

test "a notice waits until the main thread is out of its call" {
  var kernel = Kernel.new()
  menu = start(edit kernel, "menu", 0)
  tuner = start(edit kernel, "tuner", 1)
  player = start(edit kernel, "player", 1)
  kernel.watch(menu.process, tuner.object)
  play = call_into(edit kernel, menu.main, player)
  kernel.kill(tuner.process)
  expect kernel.next_event() is none

  kernel.reply(play.thread, 0, "")
  expect all_events(edit kernel)
    == [(menu.main, empty_reply(play.call)), (menu.main, :death_notice(tuner.object))]
}

test "a watcher that has died gets nothing" {
  var kernel = Kernel.new()
  menu = start(edit kernel, "menu", 0)
  tuner = start(edit kernel, "tuner", 1)
  kernel.watch(menu.process, tuner.object)
  for app in each([menu, tuner], [tuner, menu]) { kernel.kill(app.process) }
  expect kernel.next_event() is none
  expect kernel.watch(menu.process, tuner.object) fails :dead_process
}
