import callchain { Kernel }
import ./helpers { all_events, call_into, empty_reply, receiver_of, start }

test "running, unreceived and queued calls each get one error" {
  var kernel = Kernel.new()
  menu = start(edit kernel, "menu", 0)
  second = kernel.add_thread(menu.process)
  third = kernel.add_thread(menu.process)
  tuner = start(edit kernel, "tuner", 2)
  running = call_into(edit kernel, menu.main, tuner)
  unreceived = kernel.call(second, tuner.object, 0, "")
  queued = kernel.call(third, tuner.object, 0, "")
  kernel.send(tuner.main, tuner.object, 0, "")

  kernel.kill(tuner.process)
  expect all_events(edit kernel) == [
    (menu.main, :server_died(running.call)),
    (second, :server_died(unreceived)),
    (third, :server_died(queued)),
  ]
}

test "a dead process can't act or be called" {
  var kernel = Kernel.new()
  menu = start(edit kernel, "menu", 1)
  tuner = start(edit kernel, "tuner", 1)
  kernel.kill(tuner.process)
  expect kernel.call(menu.main, tuner.object, 0, "") fails :dead_process
  expect kernel.send(menu.main, tuner.object, 0, "") fails :dead_process
  expect kernel.call(tuner.main, menu.object, 0, "") fails :not_running
  expect kernel.add_thread(tuner.process) fails :dead_process
  expect kernel.publish(tuner.process, "late") fails :dead_process
  expect kernel.kill(tuner.process) fails :dead_process
  expect kernel.pool_view(tuner.process) fails :dead_process

  // Its ids still mean what they did.
  expect kernel.main_thread(tuner.process) == tuner.main
  expect kernel.process_of(tuner.main) == tuner.process
}

test "a reply that was made before the death is the call's only answer" {
  var kernel = Kernel.new()
  menu = start(edit kernel, "menu", 0)
  tuner = start(edit kernel, "tuner", 1)
  tune = call_into(edit kernel, menu.main, tuner)
  kernel.reply(tune.thread, 0, "")
  kernel.kill(tuner.process)
  expect all_events(edit kernel) == [(menu.main, empty_reply(tune.call))]
}

test "an error waits for the calls that the dead server made" {
  var kernel = Kernel.new()
  menu = start(edit kernel, "menu", 0)
  tuner = start(edit kernel, "tuner", 1)
  player = start(edit kernel, "player", 2)
  tune = call_into(edit kernel, menu.main, tuner)
  play = call_into(edit kernel, tune.thread, player)

  kernel.kill(tuner.process)
  expect kernel.next_event() is none
  expect kernel.call(menu.main, player.object, 0, "") fails :not_running
  kernel.reply(play.thread, 0, "")
  expect all_events(edit kernel) == [(menu.main, :server_died(tune.call))]
}

test "a thread that's in a callback gets each error as it returns to that call" {
  var kernel = Kernel.new()
  menu = start(edit kernel, "menu", 0)
  tuner = start(edit kernel, "tuner", 1)
  outer = call_into(edit kernel, menu.main, tuner)
  _ = call_into(edit kernel, outer.thread, menu)
  inner = call_into(edit kernel, menu.main, tuner)

  kernel.kill(tuner.process)
  expect all_events(edit kernel) == [(menu.main, :server_died(inner.call))]
  kernel.reply(menu.main, 0, "")
  expect all_events(edit kernel) == [(menu.main, :server_died(outer.call))]
}

test "callbacks still cross a dead server while its error is held" {
  var kernel = Kernel.new()
  remote = start(edit kernel, "remote", 0)
  menu = start(edit kernel, "menu", 1)
  tuner = start(edit kernel, "tuner", 1)
  player = start(edit kernel, "player", 1)
  press = call_into(edit kernel, remote.main, menu)
  tune = call_into(edit kernel, press.thread, tuner)
  play = call_into(edit kernel, tune.thread, player)
  blink = call_into(edit kernel, play.thread, remote)

  // If the menu ran now, and called the remote back, it would find that thread busy.
  kernel.kill(tuner.process)
  expect kernel.next_event() is none
  ask = call_into(edit kernel, remote.main, menu)
  expect ask.thread == press.thread
  kernel.reply(ask.thread, 0, "")
  expect all_events(edit kernel) == [(remote.main, empty_reply(ask.call))]

  kernel.reply(remote.main, 0, "")
  expect all_events(edit kernel) == [(play.thread, empty_reply(blink.call))]
  kernel.reply(play.thread, 0, "")
  expect all_events(edit kernel) == [(press.thread, :server_died(tune.call))]
}

test "a dead caller's queued call is withdrawn, but its one-way call still runs" {
  var kernel = Kernel.new()
  menu = start(edit kernel, "menu", 0)
  tuner = start(edit kernel, "tuner", 1)
  second = kernel.add_thread(menu.process)
  third = kernel.add_thread(menu.process)
  running = call_into(edit kernel, menu.main, tuner)
  _ = kernel.call(second, tuner.object, 0, "")
  sent = kernel.send(third, tuner.object, 0, "")

  kernel.kill(menu.process)
  kernel.reply(running.thread, 0, "")
  expect receiver_of(edit kernel, sent) == running.thread
  kernel.finish(running.thread)
  expect kernel.next_event() is none
}
