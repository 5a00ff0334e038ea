import callchain { CallId, Event, Kernel, ObjectId, ProcessId, Reply, Request, ThreadId }

// A process with one object.
pub data App { process: ProcessId, main: ThreadId, object: ObjectId }

pub fn start(edit kernel: Kernel, name: Str, pool_limit: Size) -> App {
  process = kernel.spawn(name, pool_limit)
  App { process, main: kernel.main_thread(process), object: kernel.publish(process, "control") }
}

// `a` to `d` are the menu's threads, and `a` is its main one. `audio` and `guide` are two more
// objects of the player's.
pub data Television {
  remote: App,
  menu: App,
  tuner: App,
  player: App,
  mixer: App,
  clock: App,
  audio: App,
  guide: App,
  a: ThreadId,
  b: ThreadId,
  c: ThreadId,
  d: ThreadId,
}

// The remote has no pool, and the mixer and the clock have pools of one.
pub fn start_television(
  edit kernel: Kernel,
  menu_pool: Size = 0,
  tuner_pool: Size = 1,
  player_pool: Size = 1,
) -> Television {
  remote = start(edit kernel, "remote", 0)
  menu = start(edit kernel, "menu", menu_pool)
  tuner = start(edit kernel, "tuner", tuner_pool)
  player = start(edit kernel, "player", player_pool)
  Television {
    remote,
    menu,
    tuner,
    player,
    mixer: start(edit kernel, "mixer", 1),
    clock: start(edit kernel, "clock", 1),
    audio: App { ..player, object: kernel.publish(player.process, "audio") },
    guide: App { ..player, object: kernel.publish(player.process, "guide") },
    a: menu.main,
    b: kernel.add_thread(menu.process),
    c: kernel.add_thread(menu.process),
    d: kernel.add_thread(menu.process),
  }
}

pub data Served { call: CallId, thread: ThreadId }

// Calls an app, and receives the call on whichever thread it was given to.
pub fn call_into(
  edit kernel: Kernel,
  caller: ThreadId,
  app: App,
  is_urgent: Bool = false,
) -> Served {
  call = kernel.call(caller, app.object, 0, "", is_urgent)
  Served { call, thread: receiver_of(edit kernel, call) }
}

// The same, but the thread receives the call by name, so other threads' events stay where they are.
pub fn call_by_name(edit kernel: Kernel, caller: ThreadId, app: App) -> Served {
  call = kernel.call(caller, app.object, 0, "")
  [thread] = kernel.held_up_by(caller) else panic("one thread has the call")
  expect kernel.receive(thread) is some(:call(_))
  Served { call, thread }
}

// Makes a call that has to be queued. No thread may have an event.
pub fn queue_call(
  edit kernel: Kernel,
  caller: ThreadId,
  app: App,
  is_urgent: Bool = false,
) -> ignorable CallId {
  expect kernel.deadlock_views(caller, app.object).is_empty()
  call = kernel.call(caller, app.object, 0, "", is_urgent)
  expect is_queued(kernel, call) and kernel.next_event() is none
  call
}

pub fn is_queued(kernel: Kernel, id: CallId) -> Bool {
  kernel.chain_views()
    .flat_map(calls => calls)
    .any(call => call.id == id and call.server is :queued)
}

// Takes the next event, which has to be this call.
pub fn receiver_of(edit kernel: Kernel, call: CallId) -> ThreadId {
  (thread, event) = kernel.next_event() else panic("no thread has an event")
  request = match event {
    :call(request) | :one_way(request) => request
    else => panic("expected a call, but got {event}")
  }

  if request.id != call { panic("expected call {call}, but got {request.id}") }
  thread
}

// Has a server reply to `caller`, and returns the call that it's given next.
pub fn next_after_reply(edit kernel: Kernel, server: ThreadId, caller: ThreadId) -> CallId? {
  kernel.reply(server, 0, "")
  expect kernel.receive(caller) is some(:reply(_))
  taken_by(edit kernel, server)
}

pub fn next_after_finish(edit kernel: Kernel, server: ThreadId) -> CallId? {
  kernel.finish(server)
  taken_by(edit kernel, server)
}

// Receives a server's call, if it has one. No other thread may have an event.
fn taken_by(edit kernel: Kernel, server: ThreadId) -> CallId? {
  event = kernel.receive(server)
  expect kernel.next_event() is none
  match try event {
    :call(request) | :one_way(request) => request.id
    else => panic("expected a call")
  }
}

pub fn empty_reply(call: CallId) -> Event { :reply(Reply { call, code: 0, payload: [] }) }

// Takes every event that's ready, in the order of the threads' ids.
pub fn all_events(edit kernel: Kernel) -> List<(ThreadId, Event)> {
  var events = List<(ThreadId, Event)>()
  while kernel.next_event() is some(event) { events.push(event) }
  events.sorted_by(((thread, _)) => thread)
}
