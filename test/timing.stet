// What the programs that time the kernel share. A helper panics if the kernel's answer is wrong.
import callchain { Kernel, ObjectId, ProcessId, ThreadId }

// A process with one object.
pub data App { process: ProcessId, main: ThreadId, object: ObjectId }

pub fn start(edit kernel: Kernel, pool_limit: Size) -> App {
  process = kernel.spawn("app", pool_limit)
  App { process, main: kernel.main_thread(process), object: kernel.publish(process, "object") }
}

// Calls an app, and returns the thread that received the call.
pub fn call_into(edit kernel: Kernel, caller: ThreadId, app: App, payload: [u8] = "") -> ThreadId {
  _ = kernel.call(caller, app.object, 0, payload)
  receiver(edit kernel)
}

// Takes the next event, which has to be an ordinary call, and returns its thread.
pub fn receiver(edit kernel: Kernel) -> ThreadId {
  some((thread, :call(_))) = kernel.next_event() else panic("no call")
  thread
}

pub fn expect_deadlock(edit kernel: Kernel, caller: ThreadId, app: App, payload: [u8] = "") {
  _ = kernel.call(caller, app.object, 0, payload) catch :would_deadlock { return }
  panic("the call wasn't refused")
}

// Some servers, and the only thread of each.
pub data Ring { apps: List<App>, threads: List<ThreadId> }

// Each server runs a call of the client's, and is queued for the next server. The last one's call
// would close the ring, and has to be refused.
pub fn start_ring(edit kernel: Kernel, client: App, size: Size, payload: [u8] = "") -> Ring {
  apps = List.filled_by(size, _ => start(edit kernel, 1))
  threads = apps.map(app => call_into(edit kernel, kernel.add_thread(client.process), app, payload))
  for at in 1..size {
    _ = kernel.call(threads[at - 1], apps[at].object, 0, payload)
  }

  expect_deadlock(edit kernel, threads[size - 1], apps[0], payload)
  Ring { apps, threads }
}

// Stops a load that has become slow, so that it fails in seconds instead of running for minutes.
pub type Deadline { time: MonotonicTime, complaint: Text }

pub fn Deadline.after(limit: Duration, complaint: Str) -> Deadline {
  Deadline { time: Clock.monotonic() + limit, complaint }
}

// Reading the clock can take as long as a round, so only the last of each thousand does it.
pub fn Deadline.check(self, round: Int) {
  if round % 1000 == 999 and Clock.monotonic() > @time { panic("{@complaint}") }
}
