import callchain { Kernel, ObjectId, ProcessId, Reply, Request, ThreadId }
import ./helpers {
  Television, call_by_name, call_into, empty_reply, receiver_of, start, start_television,
}

test "a call and its reply arrive as they were sent" (code: u32, asked: [u8], answered: [u8]) {
  var kernel = Kernel.new()
  menu = start(edit kernel, "menu", 0)
  tuner = start(edit kernel, "tuner", 1)

  id = kernel.call(menu.main, tuner.object, code, asked)
  (server, event) = try kernel.next_event()
  expect event
    == :call(Request { id, sender: menu.process, object: tuner.object, code, payload: asked })
  expect server != tuner.main and kernel.receive(menu.main) is none

  kernel.reply(server, ~code, answered)
  expect kernel.receive(menu.main) == :reply(Reply { call: id, code: ~code, payload: answered })
  expect kernel.next_event() is none
}

test "calls beyond the pool's limit wait their turn" {
  var kernel = Kernel.new()
  menu = start(edit kernel, "menu", 0)
  tuner = start(edit kernel, "tuner", 2)
  first = call_into(edit kernel, menu.main, tuner)
  second = call_into(edit kernel, kernel.add_thread(menu.process), tuner)
  expect first.thread != second.thread

  third = kernel.call(kernel.add_thread(menu.process), tuner.object, 0, "")
  _ = kernel.call(kernel.add_thread(menu.process), tuner.object, 0, "")
  expect kernel.next_event() is none

  kernel.reply(first.thread, 0, "")
  expect kernel.next_event() == (menu.main, empty_reply(first.call))
  expect receiver_of(edit kernel, third) == first.thread
  expect kernel.next_event() is none
}

test "an idle pool thread is used before a new one is made" {
  var kernel = Kernel.new()
  menu = start(edit kernel, "menu", 0)
  tuner = start(edit kernel, "tuner", 8)
  first = call_into(edit kernel, menu.main, tuner)
  kernel.reply(first.thread, 0, "")
  expect kernel.receive(menu.main) == empty_reply(first.call)
  expect call_into(edit kernel, menu.main, tuner).thread == first.thread
}

test "replies, calls and errors come in the order that they became ready" {
  var kernel = Kernel.new()
  Television { tuner, player, a, b, c, .. } = start_television(edit kernel)
  tune = call_by_name(edit kernel, a, tuner)
  play = call_by_name(edit kernel, b, player)
  kernel.reply(play.thread, 0, "")
  from_c = kernel.call(c, player.object, 0, "")
  kernel.kill(tuner.process)

  expect kernel.next_event() == (b, empty_reply(play.call))
  expect receiver_of(edit kernel, from_c) == play.thread
  expect kernel.next_event() == (a, :server_died(tune.call))
  expect kernel.next_event() is none
}

test "only a running thread can call or reply" {
  var kernel = Kernel.new()
  menu = start(edit kernel, "menu", 0)
  tuner = start(edit kernel, "tuner", 1)
  expect kernel.reply(menu.main, 0, "") fails :nothing_to_reply

  served = call_into(edit kernel, menu.main, tuner)
  expect kernel.call(menu.main, tuner.object, 0, "") fails :not_running
  expect kernel.reply(menu.main, 0, "") fails :not_running

  // Now the menu has a reply that it hasn't received, and the pool thread is idle.
  kernel.reply(served.thread, 0, "")
  expect kernel.call(menu.main, tuner.object, 0, "") fails :not_running
  expect kernel.reply(served.thread, 0, "") fails :not_running
}

test "a call that no thread could ever take is refused" {
  var kernel = Kernel.new()
  menu = start(edit kernel, "menu", 0)
  tuner = start(edit kernel, "tuner", 1)
  expect kernel.call(tuner.main, menu.object, 0, "") fails :no_pool
}

test "an id that the kernel didn't give out is refused" {
  var kernel = Kernel.new()
  menu = start(edit kernel, "menu", 1)
  number = each(-1, 1, Int.max_value())

  object = ObjectId(number)
  expect kernel.call(menu.main, object, 0, "") fails :unknown_id
  expect kernel.send(menu.main, object, 0, "") fails :unknown_id
  expect kernel.watch(menu.process, object) fails :unknown_id
  expect kernel.deadlock_views(menu.main, object) fails :unknown_id

  thread = ThreadId(number)
  expect kernel.call(thread, menu.object, 0, "") fails :unknown_id
  expect kernel.send(thread, menu.object, 0, "") fails :unknown_id
  expect kernel.reply(thread, 0, "") fails :unknown_id
  expect kernel.finish(thread) fails :unknown_id
  expect kernel.receive(thread) fails :unknown_id
  expect kernel.process_of(thread) fails :unknown_id
  expect kernel.held_up_by(thread) fails :unknown_id
  expect kernel.deadlock_views(thread, menu.object) fails :unknown_id

  process = ProcessId(number)
  expect kernel.main_thread(process) fails :unknown_id
  expect kernel.add_thread(process) fails :unknown_id
  expect kernel.publish(process, "") fails :unknown_id
  expect kernel.watch(process, menu.object) fails :unknown_id
  expect kernel.kill(process) fails :unknown_id
  expect kernel.pool_view(process) fails :unknown_id
}

test "calling, sending and asking why get the same refusal first, and use no id" {
  var kernel = Kernel.new()
  Television { tuner, player, a, b, .. } = start_television(edit kernel)
  _ = call_into(edit kernel, a, tuner)
  unknown = ObjectId(99)
  expect kernel.call(a, unknown, 0, "") fails :not_running
  expect kernel.send(a, unknown, 0, "") fails :not_running
  expect kernel.deadlock_views(a, unknown) fails :not_running

  clock = start(edit kernel, "clock", 0)
  kernel.kill(clock.process)
  expect kernel.call(b, clock.object, 0, "") fails :dead_process
  expect kernel.send(b, clock.object, 0, "") fails :dead_process
  expect kernel.deadlock_views(b, clock.object) fails :dead_process
  expect kernel.call(b, player.object, 0, "") == 1
}
