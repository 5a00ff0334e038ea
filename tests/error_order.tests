// The order in which a dead server's callers get their errors, whatever they did before.
import callchain { CallId, Kernel }
import ./helpers { App, Television, call_by_name, call_into, queue_call, start, start_television }

// What a caller has been through. Each but the first leaves `next_event` a reason to look at it.
type Past = nothing | reply_by_name | error_by_name | notice_by_name | notice_waiting | notice_moved

type Caller { past: Past, is_urgent: Bool, rank: u8 }

test "a death fails the queued calls in the order that they would have started" {
  var kernel = Kernel.new()
  Television { player, a, b, c, .. } = start_television(edit kernel)
  _ = call_into(edit kernel, a, player)
  from_b = queue_call(edit kernel, b, player)
  from_c = queue_call(edit kernel, c, player, is_urgent: true)
  kernel.kill(player.process)
  for (thread, call) in [(a, CallId(0)), (c, from_c), (b, from_b)] {
    expect kernel.next_event() == (thread, :server_died(call))
  }

  expect kernel.next_event() is none and kernel.chain_views().is_empty()
}

test "those errors keep their order if a caller took an earlier event by name" {
  var kernel = Kernel.new()
  Television { player, a, b, c, .. } = start_television(edit kernel)
  server = call_by_name(edit kernel, c, player).thread
  kernel.reply(server, 0, "")
  expect kernel.receive(c) is some(:reply(_))
  from_a = kernel.call(a, player.object, 0, "")
  expect kernel.receive(server) is some(:call(_))

  (from_b, from_c) = if each(true, false) {
    unmarked = kernel.call(c, player.object, 0, "")
    (kernel.call(b, player.object, 0, "", is_urgent: true), unmarked)
  } else {
    (kernel.call(b, player.object, 0, ""), kernel.call(c, player.object, 0, ""))
  }

  kernel.kill(player.process)
  for (thread, call) in [(a, from_a), (b, from_b), (c, from_c)] {
    expect kernel.next_event() == (thread, :server_died(call))
  }

  expect kernel.next_event() is none
}

test "those errors keep their order if a caller has left a notice unreceived" {
  var kernel = Kernel.new()
  Television { menu, tuner, player, a, b, c, .. } = start_television(edit kernel)
  _ = call_into(edit kernel, c, player)
  kernel.watch(menu.process, tuner.object)
  kernel.kill(tuner.process)
  from_b = kernel.call(b, player.object, 0, "")
  from_a = kernel.call(a, player.object, 0, "")

  kernel.kill(player.process)
  for (thread, call) in [(c, CallId(0)), (b, from_b), (a, from_a)] {
    expect kernel.next_event() == (thread, :server_died(call))
  }

  expect kernel.next_event() == (a, :death_notice(tuner.object))
}

test "queued callers get their errors in the order that their calls would have started" (
  callers: List<Caller>,
) {
  var kernel = Kernel.new()
  player = start(edit kernel, "player", 1)
  kernel.send(player.main, player.object, 0, "")
  apps = callers.map(caller => start_caller(edit kernel, caller.past))

  // They call in another order than the one that they were started in.
  var urgent = List<CallId>(), others = List<CallId>()
  for at in List.filled_by(callers.size, at => at).sorted_by(at => callers[at].rank) {
    call = kernel.call(apps[at].main, player.object, 0, "", callers[at].is_urgent)
    if callers[at].is_urgent { urgent.push(call) } else { others.push(call) }
  }

  kernel.kill(player.process)
  var failed = List<CallId>()
  while kernel.next_event() is some((_, event)) {
    if event is :server_died(call) { failed.push(call) }
  }

  expect failed == urgent + others
}

fn start_caller(edit kernel: Kernel, past: Past) -> App {
  (app, tuner) = (start(edit kernel, "caller", 0), start(edit kernel, "tuner", 1))
  match past {
    :nothing => {}
    :reply_by_name => kernel.reply(call_by_name(edit kernel, app.main, tuner).thread, 0, "")
    :error_by_name => _ = call_by_name(edit kernel, app.main, tuner)
    :notice_by_name | :notice_waiting | :notice_moved => kernel.watch(app.process, tuner.object)
  }

  kernel.kill(tuner.process)
  match past {
    :nothing | :notice_waiting => {}
    :reply_by_name | :error_by_name | :notice_by_name => expect kernel.receive(app.main) is not none
    :notice_moved => kernel.set_notice_thread(kernel.add_thread(app.process))
  }

  app
}
