import callchain { Kernel, Refusal, ThreadId }
import sim
import tasks
import ./helpers { App, all_events, call_into, receiver_of, start }

// This is far more than the kernel's own records take, so they're lost in the rounding.
const large_size = 1 << 16

fn large_payload() -> List<u8> { List.filled(large_size, u8(7)) }

fn copies_made_by(work: fn() fails Refusal) -> Int { sim.bytes_allocated(work) / large_size }

// Takes the next event, which has to carry a large payload, and returns its thread.
fn take_large(edit kernel: Kernel) -> ThreadId {
  (thread, event) = kernel.next_event() else panic("no thread has an event")
  size = match event {
    :call(request) | :one_way(request) => request.payload.size
    :reply(reply) => reply.payload.size
    :server_died(_) | :death_notice(_) => 0
  }

  expect size == large_size
  thread
}

test "a call, a callback and their replies each copy their payload once" {
  var kernel = Kernel.new()
  menu = start(edit kernel, "menu", 0)
  tuner = start(edit kernel, "tuner", 1)
  payload = large_payload()

  var thread = menu.main
  for callee in [tuner, menu, menu] {
    expect copies_made_by(() => {
      _ = kernel.call(thread, callee.object, 0, payload)
      thread = take_large(edit kernel)
    }) == 1
  }

  for _ in 0..3 {
    expect copies_made_by(() => {
      kernel.reply(thread, 0, payload)
      thread = take_large(edit kernel)
    }) == 1
  }
}

test "a call that has to queue is copied once, even if the queue is looked at" {
  is_urgent = each(false, true)
  var kernel = Kernel.new()
  menu = start(edit kernel, "menu", 0)
  tuner = start(edit kernel, "tuner", 1)
  busy = call_into(edit kernel, kernel.add_thread(menu.process), tuner).thread
  payload = large_payload()

  expect copies_made_by(() => {
    _ = kernel.call(menu.main, tuner.object, 0, payload, is_urgent)
    expect kernel.pool_view(tuner.process).queued == 1 and kernel.chain_views().size == 2
    kernel.reply(busy, 0, "")
    expect kernel.receive(busy) is some(:call(request)) and request.payload == payload
  }) == 1
}

test "a one-way call is copied once, whether or not it's held" {
  var kernel = Kernel.new()
  menu = start(edit kernel, "menu", 0)
  player = start(edit kernel, "player", 1)
  payload = large_payload()

  expect copies_made_by(() => {
    for _ in 0..20 { kernel.send(menu.main, player.object, 0, payload) }
    for _ in 0..20 { kernel.finish(take_large(edit kernel)) }
  }) == 20
}

test "a one-way call is copied once if it's held and then queued" {
  is_urgent = each(false, true)
  var kernel = Kernel.new()
  player = start(edit kernel, "player", 1)
  objects = [player.object, kernel.publish(player.process, "audio")]
  payload = large_payload()

  expect copies_made_by(() => {
    for at in 0..20 {
      kernel.send(player.main, objects[at % 2], 0, payload, is_urgent)
    }

    for _ in 0..20 { kernel.finish(take_large(edit kernel)) }
  }) == 20
}

test "a refused call, a dropped reply and a death copy nothing" {
  var kernel = Kernel.new()
  menu = start(edit kernel, "menu", 0)
  tuner = start(edit kernel, "tuner", 1)
  server = call_into(edit kernel, menu.main, tuner).thread
  payload = large_payload()
  for _ in 0..2 { kernel.send(tuner.main, tuner.object, 0, payload) }

  expect copies_made_by(() => {
    expect kernel.call(tuner.main, menu.object, 0, payload) fails :no_pool
    expect kernel.send(tuner.main, menu.object, 0, payload) fails :no_pool
    kernel.kill(menu.process)
    kernel.reply(server, 0, payload)
    kernel.kill(tuner.process)
  }) == 0
}

type Taking = by_receive | by_next_event

test "once it has warmed up, the kernel allocates nothing but payloads" {
  var kernel = Kernel.new()
  menu = start(edit kernel, "menu", 0)
  tuner = start(edit kernel, "tuner", 1)
  server = receiver_of(edit kernel, kernel.send(menu.main, tuner.object, 0, ""))
  kernel.finish(server)
  taking = each(Taking.all)

  busy_rounds(edit kernel, menu, tuner, server, taking, 10)
  expect sim.bytes_allocated(() => busy_rounds(edit kernel, menu, tuner, server, taking, 1000)) == 0
}

// Each round has a call, a callback and two one-way calls, none of which has a payload.
fn busy_rounds(
  edit kernel: Kernel,
  client: App,
  app: App,
  server: ThreadId,
  taking: Taking,
  count: Size,
) {
  for _ in 0..count {
    _ = kernel.call(client.main, app.object, 0, "")
    take_event(edit kernel, server, taking)
    _ = kernel.call(server, client.object, 0, "")
    take_event(edit kernel, client.main, taking)
    for _ in 0..2 { kernel.send(client.main, app.object, 0, "") }
    kernel.reply(client.main, 0, "")
    take_event(edit kernel, server, taking)
    kernel.reply(server, 0, "")
    take_event(edit kernel, client.main, taking)
    for _ in 0..2 {
      take_event(edit kernel, server, taking)
      kernel.finish(server)
    }
  }
}

fn take_event(edit kernel: Kernel, thread: ThreadId, taking: Taking) {
  match taking {
    :by_receive => expect kernel.receive(thread) is not none
    :by_next_event => expect kernel.next_event()?.0 == thread
  }
}

test "a dead process keeps none of the payloads that were on their way to it" {
  is_urgent = each(false, true)

  // Each of the payloads below would pass this limit several times over, if every round kept it.
  limits = tasks.Limits { memory: 50 * large_size }
  tasks.isolated(limits: limits, () => {
    var kernel = Kernel.new()
    menu = start(edit kernel, "menu", 0)
    payload = large_payload()
    for _ in 0..250 {
      // The first is an event that's never received, the second is held, and the call is queued.
      player = start(edit kernel, "player", 1)
      for _ in 0..2 { kernel.send(menu.main, player.object, 0, payload, is_urgent) }
      call = kernel.call(menu.main, player.object, 0, payload, is_urgent)
      kernel.kill(player.process)
      expect all_events(edit kernel) == [(menu.main, :server_died(call))]
    }
  })
}

test "a client that keeps crashing leaves no payloads in a stuck server's queue" {
  tasks.isolated(limits: tasks.Limits { memory: 50 * large_size }, () => {
    var kernel = Kernel.new()
    tuner = start(edit kernel, "tuner", 1)
    kernel.send(tuner.main, tuner.object, 0, "")
    payload = large_payload()
    for _ in 0..250 {
      menu = start(edit kernel, "menu", 0)
      _ = kernel.call(menu.main, tuner.object, 0, payload)
      kernel.kill(menu.process)
    }

    expect kernel.pool_view(tuner.process).queued == 0
  })
}

test "once it has warmed up, looking for a deadlock allocates nothing, and copies no payload" {
  var kernel = Kernel.new()
  tuner = start(edit kernel, "tuner", 1)
  player = start(edit kernel, "player", 1)
  tuning = receiver_of(edit kernel, kernel.send(tuner.main, tuner.object, 0, ""))
  playing = receiver_of(edit kernel, kernel.send(player.main, player.object, 0, ""))
  payload = large_payload()

  crossed_rounds(edit kernel, tuner, player, tuning, playing, payload, 10)
  expect sim.bytes_allocated(
    () => crossed_rounds(edit kernel, tuner, player, tuning, playing, payload, 1000)
  ) == 0
}

// Both threads are running one-way calls. In each round one's call is queued, and the other's is
// refused.
fn crossed_rounds(
  edit kernel: Kernel,
  tuner: App,
  player: App,
  tuning: ThreadId,
  playing: ThreadId,
  refused_payload: [u8],
  count: Size,
) {
  for _ in 0..count {
    _ = kernel.call(tuning, player.object, 0, "")

    // `expect … fails` would allocate. If the call were accepted, the `send` would be refused.
    _ = kernel.call(playing, tuner.object, 0, refused_payload) catch :would_deadlock {}
    kernel.send(playing, player.object, 0, "")
    kernel.finish(playing)
    take_event(edit kernel, playing, :by_receive)
    kernel.reply(playing, 0, "")
    for thread in [tuning, playing] { take_event(edit kernel, thread, :by_receive) }
  }
}
