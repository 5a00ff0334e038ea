// A server dies in the middle of a chain.
import callchain { Kernel, ServerView }
import ./helpers { Television, all_events, call_into, empty_reply, receiver_of, start_television }

// Who has each call of each chain.
fn servers(kernel: Kernel) -> List<List<ServerView>> {
  kernel.chain_views().map(calls => calls.map(call => call.server))
}

test "callbacks cross a dead server, and its error waits for the calls above it" {
  var kernel = Kernel.new()
  Television { remote, menu, tuner, player, .. } = start_television(edit kernel, menu_pool: 1)
  press = call_into(edit kernel, remote.main, menu)
  tune = call_into(edit kernel, press.thread, tuner)
  play = call_into(edit kernel, tune.thread, player)

  kernel.kill(tuner.process)
  expect kernel.next_event() is none
  expect servers(kernel) == [[:pool_thread(press.thread), :dead, :pool_thread(play.thread)]]

  for (app, waiting) in [(remote, remote.main), (menu, press.thread)] {
    callback = call_into(edit kernel, play.thread, app)
    expect callback.thread == waiting
    kernel.reply(waiting, 0, "")
    expect all_events(edit kernel) == [(play.thread, empty_reply(callback.call))]
  }

  kernel.reply(play.thread, 0, "")
  expect all_events(edit kernel) == [(press.thread, :server_died(tune.call))]
  expect call_into(edit kernel, press.thread, player).thread == play.thread
}

test "an error comes once the server above has died too" {
  var kernel = Kernel.new()
  Television { remote, menu, tuner, player, .. } = start_television(edit kernel, menu_pool: 1)
  press = call_into(edit kernel, remote.main, menu)
  tune = call_into(edit kernel, press.thread, tuner)
  _ = call_into(edit kernel, tune.thread, player)

  kernel.kill(tuner.process)
  expect kernel.next_event() is none
  kernel.kill(player.process)
  expect all_events(edit kernel) == [(press.thread, :server_died(tune.call))]
  expect kernel.chain_views().map(calls => calls.map(call => call.id)) == [[press.call]]
}

test "an error doesn't wait for a call that the dead server had only queued" {
  var kernel = Kernel.new()
  Television { remote, menu, tuner, player, .. } = start_television(edit kernel, menu_pool: 1)
  _ = call_into(edit kernel, menu.main, player)
  press = call_into(edit kernel, remote.main, menu)
  tune = call_into(edit kernel, press.thread, tuner)
  _ = kernel.call(tune.thread, player.object, 0, "")
  expect kernel.pool_view(player.process).queued == 1

  kernel.kill(tuner.process)
  expect all_events(edit kernel) == [(press.thread, :server_died(tune.call))]
  expect kernel.pool_view(player.process).queued == 0
}

test "a chain that a one-way call began stays whole too" {
  var kernel = Kernel.new()
  Television { remote, menu, tuner, player, .. } = start_television(edit kernel, menu_pool: 1)
  scanner = receiver_of(edit kernel, kernel.send(remote.main, tuner.object, 0, ""))
  show = call_into(edit kernel, scanner, menu)
  play = call_into(edit kernel, show.thread, player)

  kernel.kill(tuner.process)
  expect kernel.next_event() is none
  expect servers(kernel) == [[:dead, :pool_thread(show.thread), :pool_thread(play.thread)]]

  ask = call_into(edit kernel, play.thread, menu)
  expect ask.thread == show.thread
  kernel.reply(ask.thread, 0, "")
  expect all_events(edit kernel) == [(play.thread, empty_reply(ask.call))]
  kernel.reply(play.thread, 0, "")
  expect all_events(edit kernel) == [(show.thread, empty_reply(play.call))]
  kernel.reply(show.thread, 0, "")
  expect kernel.next_event() is none
  expect kernel.chain_views().is_empty()
}
