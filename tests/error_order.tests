// Callers with all kinds of past queue up for a server, which then dies.
import callchain { CallId, Kernel, ThreadId }
import ./helpers { App, start }

// What a caller has been through. Each but the first leaves `next_event` a reason to look at it.
type Past = nothing | reply_by_name | error_by_name | notice_by_name | notice_waiting | notice_moved

type Caller { past: Past, is_urgent: Bool, rank: u8 }

test "queued callers get their errors in the order that their calls would have started" (
  callers: List<Caller>,
) {
  var kernel = Kernel.new()
  player = start(edit kernel, "player", 1)
  kernel.send(player.main, player.object, 0, "")
  apps = callers.map(caller => start_caller(edit kernel, caller.past))

  // They call in another order than the one that they were started in.
  var urgent = List<CallId>(), others = List<CallId>()
  for at in List.filled_by(callers.size, at => at).sorted_by(at => callers[at].rank) {
    call = kernel.call(apps[at].main, player.object, 0, "", callers[at].is_urgent)
    if callers[at].is_urgent { urgent.push(call) } else { others.push(call) }
  }

  kernel.kill(player.process)
  var failed = List<CallId>()
  while kernel.next_event() is some((_, event)) {
    if event is :server_died(call) { failed.push(call) }
  }

  expect failed == urgent + others
}

fn start_caller(edit kernel: Kernel, past: Past) -> App {
  (app, tuner) = (start(edit kernel, "caller", 0), start(edit kernel, "tuner", 1))
  match past {
    :nothing => {}
    :reply_by_name => kernel.reply(call_by_name(edit kernel, app, tuner), 0, "")
    :error_by_name => _ = call_by_name(edit kernel, app, tuner)
    :notice_by_name | :notice_waiting | :notice_moved => kernel.watch(app.process, tuner.object)
  }

  kernel.kill(tuner.process)
  match past {
    :nothing | :notice_waiting => {}
    :reply_by_name | :error_by_name | :notice_by_name => expect kernel.receive(app.main) is not none
    :notice_moved => kernel.set_notice_thread(kernel.add_thread(app.process))
  }

  app
}

fn call_by_name(edit kernel: Kernel, caller: App, server: App) -> ThreadId {
  _ = kernel.call(caller.main, server.object, 0, "")
  [thread] = kernel.held_up_by(caller.main) else panic("one thread has the call")
  expect kernel.receive(thread) is some(:call(_))
  thread
}
