import callchain { CallId, Event, Kernel, ObjectId, ProcessId, Reply, Request, ThreadId }

// A process with one object.
pub data App { process: ProcessId, main: ThreadId, object: ObjectId }

pub fn start(edit kernel: Kernel, name: Str, pool_limit: Size) -> App {
  process = kernel.spawn(name, pool_limit)
  App { process, main: kernel.main_thread(process), object: kernel.publish(process, "control") }
}

pub data Television { remote: App, menu: App, tuner: App, player: App }

// The remote has no pool, and the others have pools of one.
pub fn start_television(edit kernel: Kernel) -> Television {
  Television {
    remote: start(edit kernel, "remote", 0),
    menu: start(edit kernel, "menu", 1),
    tuner: start(edit kernel, "tuner", 1),
    player: start(edit kernel, "player", 1),
  }
}

pub data Served { call: CallId, thread: ThreadId }

// Calls an app, and receives the call on whichever thread it was given to.
pub fn call_into(edit kernel: Kernel, caller: ThreadId, app: App) -> Served {
  call = kernel.call(caller, app.object, 0, "")
  Served { call, thread: receiver_of(edit kernel, call) }
}

// Takes the next event, which has to be this call.
pub fn receiver_of(edit kernel: Kernel, call: CallId) -> ThreadId {
  (thread, event) = kernel.next_event() else panic("no thread has an event")
  request = match event {
    :call(request) | :one_way(request) => request
    else => panic("expected a call, but got {event}")
  }

  if request.id != call { panic("expected call {call}, but got {request.id}") }
  thread
}

pub fn empty_reply(call: CallId) -> Event { :reply(Reply { call, code: 0, payload: [] }) }

// Takes every event that's ready, in the order of the threads' ids.
pub fn all_events(edit kernel: Kernel) -> List<(ThreadId, Event)> {
  var events = List<(ThreadId, Event)>()
  while kernel.next_event() is some(event) { events.push(event) }
  events.sorted_by(((thread, _)) => thread)
}
