import callchain { Kernel }
import ./helpers { call_into, empty_reply, receiver_of, start }

test "a callback runs on the waiting thread, whether or not there's a pool" {
  var kernel = Kernel.new()
  menu = start(edit kernel, "menu", each(0, 4))
  tuner = start(edit kernel, "tuner", 1)
  player = start(edit kernel, "player", 1)

  tune = call_into(edit kernel, menu.main, tuner)
  play = call_into(edit kernel, tune.thread, player)
  show = call_into(edit kernel, play.thread, menu)
  ask = call_into(edit kernel, show.thread, tuner)
  expect show.thread == menu.main and ask.thread == tune.thread

  for (served, caller) in [
    (ask, show.thread),
    (show, play.thread),
    (play, tune.thread),
    (tune, menu.main),
  ] {
    kernel.reply(served.thread, 0, "")
    expect kernel.next_event() == (caller, empty_reply(served.call))
    expect kernel.next_event() is none
  }
}

test "each chain calls back to its own thread" {
  var kernel = Kernel.new()
  menu = start(edit kernel, "menu", 0)
  tuner = start(edit kernel, "tuner", 2)
  other = kernel.add_thread(menu.process)
  first = call_into(edit kernel, menu.main, tuner)
  second = call_into(edit kernel, other, tuner)
  expect call_into(edit kernel, first.thread, menu).thread == menu.main
  expect call_into(edit kernel, second.thread, menu).thread == other
}

test "a call from outside the chain doesn't take the waiting thread" {
  var kernel = Kernel.new()
  menu = start(edit kernel, "menu", 1)
  tuner = start(edit kernel, "tuner", 1)
  _ = call_into(edit kernel, menu.main, tuner)
  expect call_into(edit kernel, tuner.main, menu).thread != menu.main
}

test "a callback goes ahead of calls that are queued for a full pool" {
  var kernel = Kernel.new()
  menu = start(edit kernel, "menu", 0)
  tuner = start(edit kernel, "tuner", 1)
  tune = call_into(edit kernel, menu.main, tuner)
  _ = kernel.call(kernel.add_thread(menu.process), tuner.object, 0, "")
  show = call_into(edit kernel, tune.thread, menu)
  ask = call_into(edit kernel, show.thread, tuner)
  expect ask.thread == tune.thread

  // The pool thread is still running its first call, so it doesn't take the queued one.
  kernel.reply(ask.thread, 0, "")
  expect kernel.next_event() == (menu.main, empty_reply(ask.call))
  expect kernel.next_event() is none
}

test "a thread that has replied is no longer in the chain" {
  var kernel = Kernel.new()
  menu = start(edit kernel, "menu", 0)
  tuner = start(edit kernel, "tuner", 1)
  player = start(edit kernel, "player", 1)
  tune = call_into(edit kernel, menu.main, tuner)
  play = call_into(edit kernel, tune.thread, player)
  kernel.reply(play.thread, 0, "")
  expect kernel.receive(tune.thread) == empty_reply(play.call)

  other = call_into(edit kernel, kernel.add_thread(menu.process), player)
  again = kernel.call(tune.thread, player.object, 0, "")
  expect kernel.next_event() is none
  kernel.reply(other.thread, 0, "")
  _ = kernel.next_event()
  expect receiver_of(edit kernel, again) == play.thread
}

test "a call to the caller's own process runs on the caller" {
  var kernel = Kernel.new()
  menu = start(edit kernel, "menu", 0)
  outer = call_into(edit kernel, menu.main, menu)
  inner = call_into(edit kernel, menu.main, menu)
  for served in [inner, outer] {
    expect served.thread == menu.main
    kernel.reply(menu.main, 0, "")
    expect kernel.receive(menu.main) == empty_reply(served.call)
  }

  expect kernel.reply(menu.main, 0, "") fails :nothing_to_reply
}
