// Times the kernel on large loads, and panics if one of them ends with the wrong events.
import callchain { CallId, Kernel, ThreadId }
import ./timing { App, Deadline, Ring, call_into, expect_deadlock, start, start_ring }

const small = [u8(7); 32]

fn main() {
  timed("call and reply, 32 bytes each way", 5_000_000, count => round_trips(count, small))
  large = List.filled(1 << 20, u8(7))
  timed("call and reply, 1 MiB each way", 2000, count => round_trips(count, large))
  timed("two copies of 1 MiB, with no kernel", 2000, count => plain_copies(count, large))
  timed("one-way calls, all queued first", 1_000_000, one_way_flood)
  timed("nested callbacks, in one chain", 1_000_000, nested_callbacks)
  timed("the same, once a caller has died", 1_000_000, orphaned_callbacks)
  timed("the same, each reporting progress", 500_000, reported_callbacks)
  timed("errors from one death, in one chain", 500_000, deep_death)
  timed("dead calls that one reply ends", 1_000_000, buried_deaths)
  timed("errors from one death, a chain each", 500_000, wide_death)
  timed("calls in one chain, a process each", 10_000, long_chain)
  timed("notices, each to a new choice", 500_000, moving_notices)
  timed("chains in one view", 500_000, wide_view)
  timed("refusals, past deep chains and queues", 500_000, deep_refusals)
  timed("calls queued for a large, busy pool", 250_000, wide_waits)
  timed("servers in a ring that's refused", 100_000, long_ring)
  timed("queued calls, every second one urgent", 200_000, urgent_calls)
  timed("urgent one-way calls, past a queue", 500_000, urgent_one_way_calls)
}

fn timed(name: Str, count: Size, load: fn(Size) fails callchain.Refusal) {
  started = Clock.monotonic()
  load(count)
  nanoseconds = (Clock.monotonic() - started).micros() * 1000 / count
  Console.print(
    "{name.pad_end(38)}{count.with_commas().pad_start(10)} at {nanoseconds.with_commas()} ns each"
  )
}

fn round_trips(count: Size, payload: [u8]) {
  var kernel = Kernel.new()
  (client, server) = (start(edit kernel, 0), start(edit kernel, 4))
  for _ in 0..count {
    _ = kernel.call(client.main, server.object, 0, payload)
    some((thread, :call(request))) = kernel.next_event() else panic("no call")
    kernel.reply(thread, 0, request.payload)
    some((_, :reply(reply))) = kernel.next_event() else panic("no reply")
    if reply.payload.size != payload.size { panic("the payload changed") }
  }
}

// If a payload is copied once, a large round trip takes no longer than this.
fn plain_copies(count: Size, payload: [u8]) {
  var kept = List<List<u8>>()
  for _ in 0..count {
    kept.push(copy payload)
    kept.push(copy kept[0])
    if kept[1].last() != payload.last() { panic("the payload changed") }
    kept.clear()
  }
}

fn one_way_flood(count: Size) {
  var kernel = Kernel.new()
  (client, server) = (start(edit kernel, 0), start(edit kernel, 4))
  for number in 0..count { kernel.send(client.main, server.object, u32(number), small) }
  for number in 0..count {
    some((thread, :one_way(request))) = kernel.next_event() else panic("no one-way call")
    if request.code != number { panic("a one-way call is out of order") }
    kernel.finish(thread)
  }
}

fn nested_callbacks(depth: Size) {
  var kernel = Kernel.new()
  apps = [start(edit kernel, 0), start(edit kernel, 1)]
  reply_down(edit kernel, call_around(edit kernel, apps, depth), depth)
}

// Half of the callbacks are open when a caller below them dies, and its error waits for them all.
// If each reply searched the chain for that error, this would take many minutes.
fn orphaned_callbacks(depth: Size) {
  var kernel = Kernel.new()
  (client, first, second) = (start(edit kernel, 0), start(edit kernel, 1), start(edit kernel, 1))
  doomed = start(edit kernel, 1)
  server = call_around(edit kernel, [client, doomed, first], 2)
  pair = [App { ..first, main: server }, second]
  _ = call_around(edit kernel, pair, depth / 2)
  kernel.kill(doomed.process)
  if kernel.next_event() is not none { panic("the error came too soon") }

  var top = call_around(edit kernel, pair, depth / 2)
  deadline = Deadline.after(30s, "replies slow down with depth")
  for level in 0..depth {
    deadline.check(level)
    kernel.reply(top, 0, small)
    some((thread, :reply(_))) = kernel.next_event() else panic("no reply")
    top = thread
  }

  kernel.reply(server, 0, small)
  some((_, :server_died(_))) = kernel.next_event() else panic("no error")
  expect_quiet(edit kernel)
}

// After one death, each level of a recursion calls back to the chain's first caller.
fn reported_callbacks(depth: Size) {
  var kernel = Kernel.new()
  (client, doomed) = (start(edit kernel, 0), start(edit kernel, 1))
  (middle, first, second) = (start(edit kernel, 1), start(edit kernel, 1), start(edit kernel, 1))
  _ = call_around(edit kernel, [client, middle, doomed], 2)
  kernel.kill(doomed.process)
  some((survivor, :server_died(_))) = kernel.next_event() else panic("no error")

  var top = survivor
  deadline = Deadline.after(30s, "replies slow down with depth")
  for level in 0..depth {
    deadline.check(level)
    top = call_into(edit kernel, top, if level % 2 == 0 { first } else { second }, small)
    kernel.reply(call_into(edit kernel, top, client, small), 0, small)
    some((_, :reply(_))) = kernel.next_event() else panic("no reply")
  }

  reply_down(edit kernel, top, depth + 1)
}

// Every other call in the chain is to the server that dies.
fn deep_death(count: Size) {
  var kernel = Kernel.new()
  (client, server) = (start(edit kernel, 0), start(edit kernel, 1))
  _ = call_around(edit kernel, [client, server], 2 * count)
  kernel.kill(server.process)
  for _ in 0..count {
    kernel.reply(client.main, 0, small)
    some((_, :server_died(_))) = kernel.next_event() else panic("no error")
  }

  expect_quiet(edit kernel)
}

// Two servers that have called each other both die, below a call whose reply then ends all of
// theirs.
fn buried_deaths(depth: Size) {
  var kernel = Kernel.new()
  (client, first, second) = (start(edit kernel, 0), start(edit kernel, 1), start(edit kernel, 1))
  server = call_into(edit kernel, client.main, first, small)
  doomed = call_around(edit kernel, [App { ..first, main: server }, second], depth)
  survivor = call_into(edit kernel, doomed, start(edit kernel, 1), small)
  for app in [first, second] { kernel.kill(app.process) }
  if kernel.next_event() is not none { panic("the error came too soon") }

  kernel.reply(survivor, 0, small)
  some((_, :server_died(_))) = kernel.next_event() else panic("no error")
  expect_quiet(edit kernel)
}

fn wide_death(count: Size) {
  var kernel = Kernel.new()
  (client, server) = (start(edit kernel, 0), start(edit kernel, count / 2))
  for _ in 0..count {
    _ = kernel.call(kernel.add_thread(client.process), server.object, 0, small)
  }

  kernel.kill(server.process)
  for _ in 0..count {
    some((_, :server_died(_))) = kernel.next_event() else panic("no error")
  }

  expect_quiet(edit kernel)
}

fn long_chain(count: Size) {
  var kernel = Kernel.new()
  apps = List.filled_by(count + 1, _ => start(edit kernel, 1))
  reply_down(edit kernel, call_around(edit kernel, apps, count), count)
}

// Every notice is waiting before the first is taken, and two threads are chosen in turn.
fn moving_notices(count: Size) {
  var kernel = Kernel.new()
  (client, server) = (start(edit kernel, 0), start(edit kernel, 0))
  threads = [kernel.add_thread(client.process), client.main]
  objects = List.filled_by(count, _ => kernel.publish(server.process, ""))
  for object in objects { kernel.watch(client.process, object) }

  kernel.kill(server.process)
  for at, object in objects {
    kernel.set_notice_thread(threads[at % 2])
    if kernel.next_event() != (threads[at % 2], :death_notice(object)) { panic("the wrong notice") }
  }

  expect_quiet(edit kernel)
}

fn wide_view(count: Size) {
  var kernel = Kernel.new()
  (client, server) = (start(edit kernel, 0), start(edit kernel, 1))
  for _ in 0..count {
    _ = kernel.call(kernel.add_thread(client.process), server.object, 0, small)
  }

  if kernel.chain_views().size != count { panic("a chain is missing") }
}

// Two requests cross, each with `count` callbacks in its chain and as many calls queued for its
// pool. If deciding took time for either, this would take many minutes.
fn deep_refusals(count: Size) {
  var kernel = Kernel.new()
  (client, tuner, player) = (start(edit kernel, 0), start(edit kernel, 1), start(edit kernel, 1))
  tuning = hold_pool(edit kernel, client, tuner, count)
  playing = hold_pool(edit kernel, client, player, count)
  _ = kernel.call(tuning, player.object, 0, small)

  deadline = Deadline.after(30s, "refusals slow down")
  for round in 0..count {
    deadline.check(round)
    expect_deadlock(edit kernel, playing, tuner, small)
    if kernel.held_up_by(tuning) != [playing] { panic("the wrong thread is holding it up") }
  }
}

// Puts a server's only thread on top of a deep chain, with a long queue behind it, and returns it.
fn hold_pool(edit kernel: Kernel, client: App, server: App, count: Size) -> ThreadId {
  top = call_into(edit kernel, kernel.add_thread(client.process), server, small)
  for _ in 0..count {
    _ = call_into(edit kernel, top, server, small)
    _ = kernel.call(kernel.add_thread(client.process), server.object, 0, small)
  }

  top
}

// Each caller holds a thread, and the search stops at the first of the busy pool's that can act.
fn wide_waits(count: Size) {
  var kernel = Kernel.new()
  (client, front) = (start(edit kernel, 0), start(edit kernel, count))
  back = start(edit kernel, count)
  for _ in 0..count {
    _ = call_into(edit kernel, kernel.add_thread(client.process), back, small)
  }

  deadline = Deadline.after(30s, "a large pool slows calls down")
  for round in 0..count {
    deadline.check(round)
    server = call_into(edit kernel, kernel.add_thread(client.process), front, small)
    _ = kernel.call(server, back.object, 0, small)
    if round == 0 and kernel.held_up_by(server).size != count { panic("a thread is missing") }
  }

  if kernel.pool_view(back.process).queued != count { panic("a call wasn't queued") }
}

fn long_ring(count: Size) {
  var kernel = Kernel.new()
  client = start(edit kernel, 0)
  Ring { apps, threads } = start_ring(edit kernel, client, count, small)
  last = threads[count - 1]
  if kernel.deadlock_views(last, apps[0].object).size != count { panic("a chain is missing") }
  if kernel.held_up_by(threads[0]) != [last] { panic("the wrong thread is holding it up") }
}

// The urgent calls start in the order they were made, and then the others do.
fn urgent_calls(count: Size) {
  var kernel = Kernel.new()
  (client, player) = (start(edit kernel, 0), start(edit kernel, 1))
  server = call_into(edit kernel, client.main, player, small)
  var urgent = List<(ThreadId, CallId)>(), others = List<(ThreadId, CallId)>()
  for number in 0..count {
    (caller, is_urgent) = (kernel.add_thread(client.process), number % 2 == 1)
    call = kernel.call(caller, player.object, 0, small, is_urgent)
    if is_urgent { urgent.push((caller, call)) } else { others.push((caller, call)) }
  }

  answer(edit kernel, server, client.main, 0)
  for (caller, call) in urgent + others {
    some((_, :call(request))) = kernel.next_event() else panic("no call")
    if request.id != call { panic("a call is out of order") }
    answer(edit kernel, server, caller, call)
  }

  expect_quiet(edit kernel)
}

// Each urgent call passes a long queue to join a long one of its own, and half are held first. If
// that took time for either queue, this would take many minutes.
fn urgent_one_way_calls(count: Size) {
  var kernel = Kernel.new()
  (client, player) = (start(edit kernel, 0), start(edit kernel, 1))
  server = call_into(edit kernel, client.main, player, small)
  objects = List.filled_by(count, _ => kernel.publish(player.process, ""))
  others = objects[..count / 2].map(object => kernel.send(player.main, object, 0, small))
  urgent = List.filled_by(
    count,
    at => kernel.send(
      player.main,
      objects[count / 2 + at % (count / 2)],
      0,
      small,
      is_urgent: true,
    ),
  )

  answer(edit kernel, server, client.main, 0)
  deadline = Deadline.after(30s, "a queue slows urgent calls")
  for round, call in urgent + others {
    deadline.check(round)
    some((_, :one_way(request))) = kernel.next_event() else panic("no one-way call")
    if request.id != call { panic("a one-way call is out of order") }
    kernel.finish(server)
  }

  expect_quiet(edit kernel)
}

fn answer(edit kernel: Kernel, server: ThreadId, caller: ThreadId, call: CallId) {
  kernel.reply(server, 0, small)
  some(:reply(reply)) = kernel.receive(caller) else panic("no reply")
  if reply.call != call { panic("the wrong reply") }
}

// Has each app call the next, round and round, and returns the thread at the top of the chain.
fn call_around(edit kernel: Kernel, apps: [App], depth: Size) -> ThreadId {
  var top = apps[0].main
  for level in 1..=depth {
    top = call_into(edit kernel, top, apps[level % apps.size], small)
  }

  top
}

fn reply_down(edit kernel: Kernel, first: ThreadId, depth: Size) {
  var top = first
  for _ in 0..depth {
    kernel.reply(top, 0, small)
    some((thread, :reply(_))) = kernel.next_event() else panic("no reply")
    top = thread
  }

  expect_quiet(edit kernel)
}

fn expect_quiet(edit kernel: Kernel) {
  if kernel.next_event() is not none { panic("there's an event too many") }
  if not kernel.chain_views().is_empty() { panic("a chain is still open") }
}
