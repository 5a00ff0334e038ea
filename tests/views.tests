import callchain { CallView, Kernel, PoolView, ProcessId }
import ./helpers {
  Television, call_into, next_after_finish, next_after_reply, queue_call, receiver_of, start,
  start_television,
}

test "the view has every open call, until it's answered" {
  var kernel = Kernel.new()
  menu = start(edit kernel, "menu", 0)
  tuner = start(edit kernel, "tuner", 1)
  tune = call_into(edit kernel, menu.main, tuner)
  show = call_into(edit kernel, tune.thread, menu)
  calls = [
    CallView {
      id: tune.call,
      object: tuner.object,
      caller: menu.main,
      server: :pool_thread(tune.thread),
    },
    CallView {
      id: show.call,
      object: menu.object,
      caller: tune.thread,
      server: :callback(menu.main),
    },
  ]

  expect kernel.chain_views() == [copy calls[..]]
  expect kernel.process_of(tune.thread) == tuner.process

  kernel.reply(menu.main, 0, "")
  expect kernel.chain_views() == [copy calls[..1]]
  _ = kernel.receive(tune.thread)
  kernel.reply(tune.thread, 0, "")
  expect kernel.chain_views().is_empty()
}

test "the view has every one of many chains, and all of a deep one" {
  var kernel = Kernel.new()
  menu = start(edit kernel, "menu", 0)
  tuner = start(edit kernel, "tuner", 1)
  var chains = List<List<CallView>>()
  for _ in 0..200 {
    caller = kernel.add_thread(menu.process)
    id = kernel.call(caller, tuner.object, 0, "")
    chains.push([CallView { id, object: tuner.object, caller, server: :queued }])
  }

  server = receiver_of(edit kernel, chains[0][0].id)
  chains[0][0].server = :pool_thread(server)
  for _ in 0..999 {
    id = call_into(edit kernel, server, tuner).call
    chains[0].push(CallView { id, object: tuner.object, caller: server, server: :callback(server) })
  }

  expect kernel.chain_views() == chains

  // There's a line for each chain's first caller, and one for each call.
  expect kernel.describe_chains().lines().size == 200 + 1000 + 199
}

test "chains are shown oldest first, even when a newer one has an ended chain's place" {
  var kernel = Kernel.new()
  Television { tuner, player, a, b, c, .. } = start_television(edit kernel)
  tuning = call_into(edit kernel, a, tuner).thread
  playing = call_into(edit kernel, b, player).thread
  expect next_after_reply(edit kernel, tuning, a) is none
  queue_call(edit kernel, call_into(edit kernel, c, tuner).thread, player)

  views = kernel.chain_views()
  expect views.map(calls => calls.map(call => Int(call.id))) == [[1], [2, 3]]
  expect views.map(calls => calls[0].caller) == [b, c]
  expect kernel.deadlock_views(playing, tuner.object) == views
  expect kernel.held_up_by(c) == [playing]
}

test "the description shows callbacks, queues, one-way calls and deaths" {
  var kernel = Kernel.new()
  menu = start(edit kernel, "menu", 0)
  tuner = start(edit kernel, "tuner", 1)
  player = start(edit kernel, "player", 2)
  clock = start(edit kernel, "clock", 0)
  tune = call_into(edit kernel, menu.main, tuner)
  play = call_into(edit kernel, tune.thread, player)
  _ = call_into(edit kernel, play.thread, menu)
  for _ in 0..3 { kernel.send(clock.main, player.object, 0, "") }
  _ = kernel.call(tuner.main, player.object, 0, "")
  _ = kernel.call(clock.main, player.object, 0, "")
  kernel.kill(tuner.process)

  expect kernel.pool_view(player.process)
    == PoolView { limit: 2, threads: 2, idle: 0, queued: 1, held: 2 }
  expect kernel.describe_chains() == """
    menu/0
      -> #0 tuner.control, server died
      -> #1 player.control, on player/5
      -> #2 menu.control, back on menu/0
    one-way
      -> #3 player.control, on player/6
    clock/3
      -> #7 player.control, queued

    """
}

test "the description marks a caller that has died" {
  var kernel = Kernel.new()
  menu = start(edit kernel, "menu", 0)
  tuner = start(edit kernel, "tuner", 1)
  _ = call_into(edit kernel, menu.main, tuner)
  kernel.kill(menu.process)
  expect kernel.describe_chains() == "menu/0 (dead)\n  -> #0 tuner.control, on tuner/2\n"
}

test "the counts follow each call that's queued, held, withdrawn or started" {
  var kernel = Kernel.new()
  Television { tuner, player, audio, a, b, c, .. } = start_television(edit kernel)
  server = call_into(edit kernel, a, player).thread
  sent = List.filled_by(3, _ => kernel.send(b, audio.object, 0, ""))
  from_c = queue_call(edit kernel, c, player)
  queue_call(edit kernel, tuner.main, player, is_urgent: true)
  expect counts(kernel, player.process) == (3, 2)
  kernel.kill(tuner.process)
  expect counts(kernel, player.process) == (2, 2)

  expect next_after_reply(edit kernel, server, a) == sent[0]
  expect counts(kernel, player.process) == (1, 2)
  expect next_after_finish(edit kernel, server) == from_c
  expect counts(kernel, player.process) == (1, 1)
  expect next_after_reply(edit kernel, server, c) == sent[1]
  expect counts(kernel, player.process) == (0, 1)
  expect next_after_finish(edit kernel, server) == sent[2]
  expect counts(kernel, player.process) == (0, 0)
}

fn counts(kernel: Kernel, process: ProcessId) -> (Size, Size) {
  view = kernel.pool_view(process)
  (view.queued, view.held)
}
