// Requests cross on full pools.
import callchain { CallId, Event, Kernel, ObjectId, ThreadId }
import ./helpers {
  App, Television, all_events, call_into, empty_reply, is_queued, queue_call, receiver_of, start,
  start_television,
}

// Makes a call that has to be refused as a deadlock, and to change nothing. `clashing` has the
// calls of each chain that it would wait for.
fn expect_deadlock(edit kernel: Kernel, caller: ThreadId, app: App, clashing: [List<CallId>]) {
  (chains, pool) = (kernel.chain_views(), kernel.pool_view(app.process))
  reason = kernel.deadlock_views(caller, app.object)
  expect reason.map(calls => calls.map(call => call.id)) == clashing
  expect reason.all(calls => chains.has(calls))

  expect kernel.call(caller, app.object, 0, "") fails :would_deadlock
  expect kernel.chain_views() == chains and kernel.pool_view(app.process) == pool
  expect kernel.next_event() is none
}

test "the second of two calls that cross is refused, and both requests then end" {
  var kernel = Kernel.new()
  Television { menu, tuner, player, a, b, .. } = start_television(edit kernel)
  tune = call_into(edit kernel, a, tuner)
  play = call_into(edit kernel, b, player)
  crossing = queue_call(edit kernel, tune.thread, player)
  for _ in 0..2 {
    expect_deadlock(edit kernel, play.thread, tuner, [[tune.call, crossing], [play.call]])
  }

  show = call_into(edit kernel, play.thread, menu)
  expect show.call == 3 and show.thread == b
  kernel.reply(b, 0, "")
  expect all_events(edit kernel) == [(play.thread, empty_reply(show.call))]

  kernel.reply(play.thread, 0, "")
  expect kernel.next_event() == (b, empty_reply(play.call))
  expect receiver_of(edit kernel, crossing) == play.thread
  kernel.reply(play.thread, 0, "")
  expect all_events(edit kernel) == [(tune.thread, empty_reply(crossing))]
  kernel.reply(tune.thread, 0, "")
  expect all_events(edit kernel) == [(a, empty_reply(tune.call))]
  expect kernel.chain_views().is_empty()
}

test "a ring of waits is queued while one request that it waits for can act" {
  var kernel = Kernel.new()
  Television { tuner, player, a, b, c, .. } = start_television(edit kernel, tuner_pool: 2)
  play = call_into(edit kernel, b, player)
  first = call_into(edit kernel, a, tuner)
  second = call_into(edit kernel, c, tuner)
  waiting = queue_call(edit kernel, first.thread, player)
  crossing = queue_call(edit kernel, play.thread, tuner)
  for thread in [a, b] { expect kernel.held_up_by(thread) == [second.thread] }

  expect_deadlock(edit kernel, second.thread, player, [
    [play.call, crossing],
    [first.call, waiting],
    [second.call],
  ])
  kernel.reply(second.thread, 0, "")
  expect kernel.next_event() == (c, empty_reply(second.call))
  expect receiver_of(edit kernel, crossing) == second.thread
}

test "a deadlock through several pools is refused, and a call to a free pool isn't" {
  var kernel = Kernel.new()
  Television { tuner, player, mixer, clock, a, b, c, d, .. } = start_television(edit kernel)
  tune = call_into(edit kernel, a, tuner)
  play = call_into(edit kernel, b, player)
  mix = call_into(edit kernel, c, mixer)
  of_a: List<CallId> = [tune.call, queue_call(edit kernel, tune.thread, player)]
  of_b: List<CallId> = [play.call, queue_call(edit kernel, play.thread, mixer)]
  queue_call(edit kernel, d, tuner)
  for thread in [a, b, c, d] { expect kernel.held_up_by(thread) == [mix.thread] }

  expect_deadlock(edit kernel, mix.thread, tuner, [of_a, of_b, [mix.call]])
  expect_deadlock(edit kernel, mix.thread, player, [of_b, [mix.call]])
  expect kernel.process_of(call_into(edit kernel, mix.thread, clock).thread) == clock.process
}

test "a one-way call that has a thread is a request, and sending one is never refused" {
  var kernel = Kernel.new()
  Television { tuner, player, a, .. } = start_television(edit kernel)
  tune = call_into(edit kernel, a, tuner)
  sent = kernel.send(tune.thread, player.object, 0, "")
  playing = receiver_of(edit kernel, sent)
  crossing = queue_call(edit kernel, playing, tuner)

  expect_deadlock(edit kernel, tune.thread, player, [[tune.call], [sent, crossing]])
  kernel.send(tune.thread, player.object, 0, "")
  kernel.reply(tune.thread, 0, "")
  expect kernel.next_event() == (a, empty_reply(tune.call))
  expect receiver_of(edit kernel, crossing) == tune.thread
}

test "a request holds its threads on both sides of a dead server" {
  var kernel = Kernel.new()
  Television { tuner, player, mixer, clock, a, b, .. } = start_television(edit kernel)
  tune = call_into(edit kernel, a, tuner)
  mix = call_into(edit kernel, tune.thread, mixer)
  tick = call_into(edit kernel, mix.thread, clock)
  play = call_into(edit kernel, b, player)
  kernel.kill(mixer.process)
  crossing = queue_call(edit kernel, tick.thread, player)
  expect_deadlock(edit kernel, play.thread, tuner, [
    [tune.call, mix.call, tick.call, crossing],
    [play.call],
  ])

  // The tuner's thread can act as soon as it has its error.
  kernel.kill(clock.process)
  expect kernel.deadlock_views(play.thread, tuner.object).is_empty()
  accepted = kernel.call(play.thread, tuner.object, 0, "")
  expect is_queued(kernel, accepted)
  expect kernel.held_up_by(b) == [tune.thread] and kernel.held_up_by(tune.thread).is_empty()
  expect all_events(edit kernel) == [(tune.thread, :server_died(mix.call))]
}

test "a call to a pool that has a thread for it isn't refused, though its busy ones are stuck" {
  var kernel = Kernel.new()
  Television { tuner, player, a, b, c, .. } = start_television(edit kernel, tuner_pool: 2)
  tune = call_into(edit kernel, a, tuner)
  has_idle_thread = each(false, true)
  if has_idle_thread {
    kernel.reply(call_into(edit kernel, c, tuner).thread, 0, "")
    _ = kernel.receive(c)
  }

  play = call_into(edit kernel, b, player)
  queue_call(edit kernel, tune.thread, player)
  expect kernel.process_of(call_into(edit kernel, play.thread, tuner).thread) == tuner.process
}

test "asking why gives no chains for a call that would be accepted, and gets any other refusal" {
  var kernel = Kernel.new()
  Television { menu, tuner, player, clock, a, b, c, d, .. } =
    start_television(edit kernel, tuner_pool: 2)
  servers = [call_into(edit kernel, a, tuner).thread, call_into(edit kernel, b, tuner).thread]
  queue_call(edit kernel, c, tuner)
  playing = call_into(edit kernel, servers[0], player).thread
  queue_call(edit kernel, servers[1], player)
  expect kernel.deadlock_views(d, tuner.object).is_empty()

  // These would be callbacks, though one process has a full pool and the other has none.
  for app in [tuner, menu] { expect kernel.deadlock_views(playing, app.object).is_empty() }

  kernel.kill(clock.process)
  expect kernel.deadlock_views(a, tuner.object) fails :not_running
  expect kernel.deadlock_views(d, ObjectId(99)) fails :unknown_id
  expect kernel.deadlock_views(d, clock.object) fails :dead_process
  expect kernel.deadlock_views(tuner.main, menu.object) fails :no_pool
}

test "a queued call is held up by each thread that can act in the requests that it waits for" {
  var kernel = Kernel.new()
  Television { tuner, player, clock, a, b, c, d, .. } = start_television(edit kernel, tuner_pool: 2)
  first = call_into(edit kernel, a, tuner).thread
  second = call_into(edit kernel, b, tuner).thread
  queue_call(edit kernel, c, tuner)
  expect kernel.held_up_by(c) == [first, second]

  playing = call_into(edit kernel, first, player).thread
  expect kernel.held_up_by(c) == [second, playing]
  queue_call(edit kernel, second, player)
  expect kernel.held_up_by(c) == [playing]
  for thread in [d, playing] { expect kernel.held_up_by(thread).is_empty() }

  kernel.kill(clock.process)
  expect kernel.held_up_by(ThreadId(99)) fails :unknown_id
  expect kernel.held_up_by(clock.main) fails :dead_process
}

test "a callback's thread holds up the rest of its chain, and nothing holds up an idle thread" {
  var kernel = Kernel.new()
  Television { menu, tuner, a, .. } = start_television(edit kernel)
  tuning = call_into(edit kernel, a, tuner).thread
  _ = call_into(edit kernel, tuning, menu)
  expect kernel.held_up_by(tuning) == [a] and kernel.held_up_by(a).is_empty()

  kernel.reply(a, 0, "")
  _ = kernel.receive(tuning)
  kernel.reply(tuning, 0, "")
  expect kernel.held_up_by(tuning).is_empty()
}

test "a ring of 10,000 servers is refused at its last call, and then every request ends" {
  var kernel = Kernel.new()
  menu = kernel.spawn("menu", 0)
  servers = List.filled_by(10_000, _ => start(edit kernel, "server", 1))
  clients = servers.map(_ => kernel.add_thread(menu))
  served = List.filled_by(servers.size, at => call_into(edit kernel, clients[at], servers[at]))
  for at in 1..servers.size {
    _ = kernel.call(served[at - 1].thread, servers[at].object, 0, "")
  }

  expect kernel.next_event() is none

  last = served[servers.size - 1].thread
  expect kernel.held_up_by(clients[0]) == [last]
  expect kernel.call(last, servers[0].object, 0, "") fails :would_deadlock
  reason = kernel.deadlock_views(last, servers[0].object)
  expect reason.size == 10_000 and reason == kernel.chain_views()

  kernel.reply(last, 0, "")
  var replies = List<(ThreadId, Event)>()
  while kernel.next_event() is some((thread, event)) {
    if kernel.process_of(thread) == menu {
      replies.push((thread, event))
    } else {
      kernel.reply(thread, 0, "")
    }
  }

  expect replies.sorted_by(((thread, _)) => thread)
    == List.filled_by(servers.size, at => (clients[at], empty_reply(served[at].call)))
  expect kernel.chain_views().is_empty()
}
