// Urgent calls go ahead of the queue.
import callchain { Kernel, PoolView, Request }
import ./helpers {
  Television, all_events, call_into, next_after_finish, next_after_reply, queue_call, receiver_of,
  start_television,
}

test "an urgent call goes ahead of queued calls of both kinds" {
  var kernel = Kernel.new()
  Television { player, guide, a, b, c, d, .. } = start_television(edit kernel)
  server = call_into(edit kernel, a, player).thread
  from_b = queue_call(edit kernel, b, player)
  from_c = kernel.send(c, guide.object, 0, "")
  from_d = queue_call(edit kernel, d, player, is_urgent: true)
  expect from_d == 3 and kernel.pool_view(player.process).queued == 3

  expect next_after_reply(edit kernel, server, a) == from_d
  expect next_after_reply(edit kernel, server, d) == from_b
  expect next_after_reply(edit kernel, server, b) == from_c
}

test "the mark makes no difference to a callback or a call that finds a thread, and earns no thread" {
  var kernel = Kernel.new()
  Television { menu, player, audio, a, b, c, d, .. } = start_television(edit kernel, player_pool: 2)
  first = call_into(edit kernel, a, player, is_urgent: true).thread
  expect call_into(edit kernel, first, menu, is_urgent: true).thread == a
  second = call_into(edit kernel, b, audio).thread
  expect second != first

  queue_call(edit kernel, c, audio)
  from_d = queue_call(edit kernel, d, audio, is_urgent: true)
  expect kernel.pool_view(player.process)
    == PoolView { limit: 2, threads: 2, idle: 0, queued: 2, held: 0 }
  expect next_after_reply(edit kernel, second, b) == from_d
}

test "a death withdraws or fails an urgent call like any other" {
  var kernel = Kernel.new()
  Television { tuner, player, a, b, c, .. } = start_television(edit kernel)
  server = call_into(edit kernel, a, player).thread
  from_b = queue_call(edit kernel, b, player)
  queue_call(edit kernel, tuner.main, player, is_urgent: true)
  kernel.kill(tuner.process)
  expect kernel.pool_view(player.process).queued == 1
  expect next_after_reply(edit kernel, server, a) == from_b

  from_c = queue_call(edit kernel, c, player, is_urgent: true)
  kernel.kill(player.process)
  expect all_events(edit kernel) == [(b, :server_died(from_b)), (c, :server_died(from_c))]
  expect kernel.chain_views().is_empty()
}

test "a server that's running an urgent call doesn't pass the mark on" {
  var kernel = Kernel.new()
  Television { tuner, player, a, b, c, .. } = start_television(edit kernel)
  server = call_into(edit kernel, a, player).thread
  from_b = queue_call(edit kernel, b, player)
  tuning = call_into(edit kernel, c, tuner, is_urgent: true).thread
  from_tuner = queue_call(edit kernel, tuning, player)

  expect next_after_reply(edit kernel, server, a) == from_b
  expect next_after_reply(edit kernel, server, b) == from_tuner
}

test "urgent calls start in the order they were queued, whichever their kind" {
  var kernel = Kernel.new()
  Television { player, audio, guide, a, b, c, d, .. } = start_television(edit kernel)
  server = call_into(edit kernel, a, player).thread
  from_b = queue_call(edit kernel, b, player)
  one_way = kernel.send(c, audio.object, 0, "", is_urgent: true)
  from_d = queue_call(edit kernel, d, player, is_urgent: true)
  expect next_after_reply(edit kernel, server, a) == one_way

  from_c = queue_call(edit kernel, c, guide, is_urgent: true)
  expect next_after_finish(edit kernel, server) == from_d
  expect next_after_reply(edit kernel, server, d) == from_c
  expect next_after_reply(edit kernel, server, c) == from_b
}

test "an urgent call gets the same refusals and ids as any other" {
  var kernel = Kernel.new()
  Television { menu, tuner, player, a, b, c, .. } = start_television(edit kernel)
  tuning = call_into(edit kernel, a, tuner).thread
  playing = call_into(edit kernel, b, player).thread
  queue_call(edit kernel, tuning, player, is_urgent: true)
  expect kernel.call(playing, tuner.object, 0, "", is_urgent: true) fails :would_deadlock
  expect kernel.send(c, menu.object, 0, "", is_urgent: true) fails :no_pool
  expect queue_call(edit kernel, c, tuner, is_urgent: true) == 3
}

test "an urgent call of either kind arrives as it was sent" (code: u32, payload: [u8]) {
  var kernel = Kernel.new()
  Television { menu, player, a, b, .. } = start_television(edit kernel)
  server = receiver_of(edit kernel, kernel.send(a, player.object, 0, ""))
  request = Request { id: 1, sender: menu.process, object: player.object, code, payload }
  kernel.send(a, player.object, code, payload, is_urgent: true)
  kernel.finish(server)
  expect kernel.receive(server) == :one_way(request)

  _ = kernel.call(b, player.object, code, payload, is_urgent: true)
  kernel.finish(server)
  expect kernel.receive(server) == :call(Request { ..request, id: 2 })
}

test "an urgent one-way call neither overtakes nor hurries earlier ones to its object" {
  var kernel = Kernel.new()
  Television { player, audio, a, b, c, d, .. } = start_television(edit kernel)
  server = call_into(edit kernel, a, player).thread
  from_b = queue_call(edit kernel, b, player)
  volume = kernel.send(c, audio.object, 0, "")
  from_d = queue_call(edit kernel, d, player)
  mute = kernel.send(c, audio.object, 0, "", is_urgent: true)
  expect kernel.pool_view(player.process)
    == PoolView { limit: 1, threads: 1, idle: 0, queued: 3, held: 1 }

  expect next_after_reply(edit kernel, server, a) == from_b
  expect next_after_reply(edit kernel, server, b) == volume

  // Its turn has come, so the thread that has just finished takes it before the older call.
  expect next_after_finish(edit kernel, server) == mute
  expect next_after_finish(edit kernel, server) == from_d
}

test "a held urgent call goes behind the urgent calls that were queued before its turn came" {
  var kernel = Kernel.new()
  Television { player, audio, a, b, c, .. } = start_television(edit kernel)
  server = receiver_of(edit kernel, kernel.send(a, audio.object, 0, "", is_urgent: true))
  from_b = queue_call(edit kernel, b, player)
  held = kernel.send(a, audio.object, 0, "", is_urgent: true)
  unmarked = kernel.send(a, audio.object, 0, "")
  from_c = queue_call(edit kernel, c, player, is_urgent: true)

  expect next_after_finish(edit kernel, server) == from_c
  expect next_after_reply(edit kernel, server, c) == held
  expect next_after_finish(edit kernel, server) == from_b
  expect next_after_reply(edit kernel, server, b) == unmarked
}

test "a held urgent call earns no extra thread, and holds up no other work" {
  var kernel = Kernel.new()
  Television { player, audio, a, b, .. } = start_television(edit kernel, player_pool: 3)
  server = receiver_of(edit kernel, kernel.send(a, audio.object, 0, ""))
  held = kernel.send(a, audio.object, 0, "", is_urgent: true)
  expect call_into(edit kernel, b, player).thread != server
  expect next_after_finish(edit kernel, server) == held
  expect kernel.pool_view(player.process).threads == 2
}
