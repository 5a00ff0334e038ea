import callchain { Kernel, Request }
import ./helpers {
  Television, all_events, call_into, empty_reply, next_after_finish, next_after_reply, receiver_of,
  start, start_television,
}

test "one-way calls to an object run one at a time in sending order, on one thread" {
  var kernel = Kernel.new()
  menu = start(edit kernel, "menu", 0)
  player = start(edit kernel, "player", 4)
  senders = [menu.main, player.main, menu.main]
  ids = senders.map(sender => kernel.send(sender, player.object, 0, ""))

  var threads = Set<callchain.ThreadId>()
  for id in ids {
    thread = receiver_of(edit kernel, id)
    expect kernel.next_event() is none
    kernel.finish(thread)
    threads.add(thread)
  }

  expect threads.size == 1 and kernel.next_event() is none
}

test "a one-way call arrives as it was sent" (code: u32, payload: [u8]) {
  var kernel = Kernel.new()
  menu = start(edit kernel, "menu", 0)
  player = start(edit kernel, "player", 1)
  id = kernel.send(menu.main, player.object, code, payload)
  (_, event) = try kernel.next_event()
  expect event
    == :one_way(Request { id, sender: menu.process, object: player.object, code, payload })
}

test "a one-way call holds up neither other objects nor ordinary calls" {
  var kernel = Kernel.new()
  menu = start(edit kernel, "menu", 0)
  player = start(edit kernel, "player", 3)
  volume = kernel.publish(player.process, "volume")
  first = receiver_of(edit kernel, kernel.send(menu.main, player.object, 0, ""))
  kernel.send(menu.main, player.object, 0, "")
  second = receiver_of(edit kernel, kernel.send(menu.main, volume, 0, ""))
  third = call_into(edit kernel, menu.main, player).thread
  expect Set.of([first, second, third]).size == 3
}

test "a flood of one-way calls doesn't starve a call that's queued" {
  var kernel = Kernel.new()
  menu = start(edit kernel, "menu", 0)
  player = start(edit kernel, "player", 1)
  thread = receiver_of(edit kernel, kernel.send(menu.main, player.object, 0, ""))
  for _ in 0..10 { kernel.send(menu.main, player.object, 0, "") }
  call = kernel.call(menu.main, player.object, 0, "")
  kernel.finish(thread)
  expect receiver_of(edit kernel, call) == thread
}

test "an ordinary call overtakes its own thread's one-way calls that are held" {
  var kernel = Kernel.new()
  Television { player, a, .. } = start_television(edit kernel)
  sent = ["3", "4", "5"].map(volume => kernel.send(a, player.object, 0, volume))
  reading = kernel.call(a, player.object, 0, "")

  server = receiver_of(edit kernel, sent[0])
  expect next_after_finish(edit kernel, server) == reading
  expect next_after_reply(edit kernel, server, a) == sent[1]
  expect next_after_finish(edit kernel, server) == sent[2]
  expect next_after_finish(edit kernel, server) is none
}

test "a one-way call starts a chain of its own, and keeps its turn through that chain" {
  var kernel = Kernel.new()
  menu = start(edit kernel, "menu", 1)
  player = start(edit kernel, "player", 2)
  thread = receiver_of(edit kernel, kernel.send(menu.main, player.object, 0, ""))
  next = kernel.send(menu.main, player.object, 0, "")
  show = call_into(edit kernel, thread, menu)
  ask = call_into(edit kernel, show.thread, player)
  expect show.thread != menu.main and ask.thread == thread
  expect kernel.finish(thread) fails :nothing_to_finish

  kernel.reply(thread, 0, "")
  expect kernel.next_event() == (show.thread, empty_reply(ask.call))
  kernel.reply(show.thread, 0, "")
  expect kernel.next_event() == (thread, empty_reply(show.call))
  expect kernel.next_event() is none
  expect kernel.reply(thread, 0, "") fails :nothing_to_reply

  kernel.finish(thread)
  expect receiver_of(edit kernel, next) == thread
}

test "a one-way call never goes to a waiting thread" {
  var kernel = Kernel.new()
  menu = start(edit kernel, "menu", 0)
  tuner = start(edit kernel, "tuner", 1)
  tune = call_into(edit kernel, menu.main, tuner)
  expect kernel.send(tune.thread, menu.object, 0, "") fails :no_pool
}

test "a sender isn't told which one-way calls a death lost" {
  var kernel = Kernel.new()
  Television { menu, player, a, b, .. } = start_television(edit kernel)
  kernel.watch(menu.process, player.object)
  sent = List.filled_by(3, _ => kernel.send(b, player.object, 0, ""))
  kernel.finish(receiver_of(edit kernel, sent[0]))

  kernel.kill(player.process)
  expect all_events(edit kernel) == [(a, :death_notice(player.object))]
  expect kernel.chain_views().is_empty()
}
