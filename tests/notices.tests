import callchain { Event, Kernel }
import ./helpers { Television, all_events, call_into, empty_reply, start, start_television }

test "each watcher gets one notice for each object, and nobody else gets any" {
  var kernel = Kernel.new()
  menu = start(edit kernel, "menu", 0)
  player = start(edit kernel, "player", 0)
  _ = start(edit kernel, "clock", 0)
  tuner = start(edit kernel, "tuner", 1)
  guide = kernel.publish(tuner.process, "guide")
  kernel.watch(menu.process, tuner.object)
  kernel.watch(menu.process, tuner.object)
  kernel.watch(menu.process, guide)
  kernel.watch(player.process, guide)
  kernel.watch(tuner.process, guide)
  expect kernel.next_event() is none

  kernel.kill(tuner.process)
  expect all_events(edit kernel) == [
    (menu.main, :death_notice(tuner.object)),
    (menu.main, :death_notice(guide)),
    (player.main, :death_notice(guide)),
  ]
}

test "a watch that comes too late gets its notice at once" {
  var kernel = Kernel.new()
  menu = start(edit kernel, "menu", 0)
  tuner = start(edit kernel, "tuner", 1)
  kernel.kill(tuner.process)
  kernel.watch(menu.process, tuner.object)
  expect all_events(edit kernel) == [(menu.main, :death_notice(tuner.object))]
}

test "watching again before the notice is received still gives one notice" {
  var kernel = Kernel.new()
  menu = start(edit kernel, "menu", 0)
  tuner = start(edit kernel, "tuner", 1)
  kernel.watch(menu.process, tuner.object)
  kernel.kill(tuner.process)
  kernel.watch(menu.process, tuner.object)
  expect all_events(edit kernel) == [(menu.main, :death_notice(tuner.object))]

  // That watch is over, so this is a new one.
  kernel.watch(menu.process, tuner.object)
  expect all_events(edit kernel) == [(menu.main, :death_notice(tuner.object))]
}

test "a notice waits until the main thread is out of its call" {
  var kernel = Kernel.new()
  menu = start(edit kernel, "menu", 0)
  tuner = start(edit kernel, "tuner", 1)
  player = start(edit kernel, "player", 1)
  kernel.watch(menu.process, tuner.object)
  play = call_into(edit kernel, menu.main, player)
  kernel.kill(tuner.process)
  expect kernel.next_event() is none

  kernel.reply(play.thread, 0, "")
  expect all_events(edit kernel)
    == [(menu.main, empty_reply(play.call)), (menu.main, :death_notice(tuner.object))]
}

test "a watcher that has died gets nothing" {
  var kernel = Kernel.new()
  menu = start(edit kernel, "menu", 0)
  tuner = start(edit kernel, "tuner", 1)
  kernel.watch(menu.process, tuner.object)
  for app in each([menu, tuner], [tuner, menu]) { kernel.kill(app.process) }
  expect kernel.next_event() is none
  expect kernel.watch(menu.process, tuner.object) fails :dead_process
}

test "a thread that's chosen after the death hears at once, though the main thread is in a call" {
  var kernel = Kernel.new()
  Television { menu, tuner, player, .. } = start_television(edit kernel, menu_pool: 1)
  kernel.watch(menu.process, tuner.object)
  play = call_into(edit kernel, menu.main, player)
  kernel.kill(tuner.process)
  expect kernel.next_event() is none

  listener = kernel.add_thread(menu.process)
  kernel.set_notice_thread(listener)
  expect all_events(edit kernel) == [(listener, :death_notice(tuner.object))]
  _ = call_into(edit kernel, listener, start(edit kernel, "new tuner", 1))

  kernel.reply(play.thread, 0, "")
  expect all_events(edit kernel) == [(menu.main, empty_reply(play.call))]
}

test "a refused choice changes nothing, and the main thread can be chosen again" {
  var kernel = Kernel.new()
  Television { menu, tuner, player, .. } = start_television(edit kernel, menu_pool: 1)
  listener = kernel.add_thread(menu.process)
  kernel.set_notice_thread(listener)
  kernel.watch(menu.process, tuner.object)
  play = call_into(edit kernel, listener, player)
  kernel.kill(tuner.process)
  expect kernel.next_event() is none

  expect kernel.set_notice_thread(play.thread) fails :pool_thread
  expect kernel.set_notice_thread(tuner.main) fails :dead_process
  expect kernel.set_notice_thread(99) fails :unknown_id
  expect kernel.next_event() is none and kernel.receive(menu.main) is none

  kernel.set_notice_thread(menu.main)
  expect all_events(edit kernel) == [(menu.main, :death_notice(tuner.object))]
  kernel.reply(play.thread, 0, "")
  expect all_events(edit kernel) == [(listener, empty_reply(play.call))]
}

test "an idle pool thread is refused as that, until its process has died" {
  var kernel = Kernel.new()
  Television { menu, tuner, .. } = start_television(edit kernel, menu_pool: 1)
  server = call_into(edit kernel, menu.main, tuner).thread
  kernel.reply(server, 0, "")
  expect kernel.set_notice_thread(server) fails :pool_thread
  kernel.kill(tuner.process)
  expect kernel.set_notice_thread(server) fails :dead_process
}

test "waiting notices follow each new choice, in their order" {
  var kernel = Kernel.new()
  Television { remote, menu, tuner, player, .. } = start_television(edit kernel, menu_pool: 1)
  listener = kernel.add_thread(menu.process)
  for app in [remote, tuner, player] { kernel.watch(menu.process, app.object) }
  for app in [player, remote, tuner] { kernel.kill(app.process) }

  kernel.set_notice_thread(listener)
  expect kernel.receive(menu.main) is none
  expect kernel.receive(listener) == :death_notice(player.object)
  kernel.set_notice_thread(menu.main)
  expect kernel.next_event() == (menu.main, :death_notice(remote.object))
  for _ in 0..2 { kernel.set_notice_thread(listener) }
  expect all_events(edit kernel) == [(listener, :death_notice(tuner.object))]
}

test "a thread that's chosen in a call gets its answer first, and no notice in a callback" {
  var kernel = Kernel.new()
  Television { menu, tuner, player, .. } = start_television(edit kernel, menu_pool: 1)
  listener = kernel.add_thread(menu.process)
  kernel.watch(menu.process, tuner.object)
  play = call_into(edit kernel, listener, player)
  kernel.kill(tuner.process)
  kernel.set_notice_thread(listener)

  show = call_into(edit kernel, play.thread, menu)
  expect kernel.receive(listener) is none
  kernel.reply(listener, 0, "")
  expect all_events(edit kernel) == [(play.thread, empty_reply(show.call))]
  kernel.reply(play.thread, 0, "")
  expect all_events(edit kernel)
    == [(listener, empty_reply(play.call)), (listener, :death_notice(tuner.object))]
}

test "no notice is lost among many objects and many watchers" {
  var kernel = Kernel.new()
  menu = start(edit kernel, "menu", 0)
  tuner = kernel.spawn("tuner", 1)
  objects = List.filled_by(200, _ => kernel.publish(tuner, "channel"))
  others = List.filled_by(200, _ => start(edit kernel, "other", 0))
  for object in objects { kernel.watch(menu.process, object) }
  for other in others { kernel.watch(other.process, objects[0]) }

  kernel.kill(tuner)
  expect all_events(edit kernel)
    == objects.map(object => (menu.main, Event.death_notice(object)))
      + others.map(other => (other.main, Event.death_notice(objects[0])))
}
