// A process is restarted over and over, beside others that carry on. However it dies, it should
// leave only its own small records.
import callchain { Kernel, ObjectId }
import tasks
import ./helpers { App, call_into, receiver_of, start }

// What a process can be in the middle of when it dies.
type Activity =
  | queued_call
  | queued_call_from_pool
  | queued_call_from_callback
  | call_in_progress
  | unreceived_callback
  | unreceived_reply
  | watching_the_living
  | unreceived_notices

// The stuck app's only pool thread never finishes.
type Neighbors { free: App, stuck: App, living: List<ObjectId>, dead: List<ObjectId> }

test "whatever a process was doing, its death frees its payloads and its watches" {
  activity = each(Activity.all)

  // The records take about half of this. Keeping each round's payload or watches would take 13 MB.
  tasks.isolated(limits: tasks.Limits { memory: 2 << 20 }, () => {
    var kernel = Kernel.new()
    neighbors = start_neighbors(edit kernel)
    for _ in 0..200 {
      app = start(edit kernel, "doomed", 1)
      begin(edit kernel, app, activity, neighbors)
      kernel.kill(app.process)
      while kernel.next_event() is some((thread, _)) {
        if thread != neighbors.free.main { kernel.reply(thread, 0, "") }
      }
    }

    expect kernel.chain_views().size == 1  // That's the stuck app's.
  })
}

fn start_neighbors(edit kernel: Kernel) -> Neighbors {
  (free, stuck) = (start(edit kernel, "free", 1), start(edit kernel, "stuck", 1))
  _ = receiver_of(edit kernel, kernel.send(stuck.main, stuck.object, 0, ""))

  gone = kernel.spawn("gone", 0)
  dead = List.filled_by(2000, _ => kernel.publish(gone, ""))
  kernel.kill(gone)
  Neighbors {
    free,
    stuck,
    living: List.filled_by(2000, _ => kernel.publish(free.process, "")),
    dead,
  }
}

fn begin(edit kernel: Kernel, app: App, activity: Activity, neighbors: Neighbors) {
  Neighbors { free, stuck, living, dead } = neighbors
  payload = List.filled(1 << 16, u8(7))
  match activity {
    :queued_call => _ = kernel.call(app.main, stuck.object, 0, payload)
    :queued_call_from_pool => {
      server = call_into(edit kernel, free.main, app).thread
      _ = kernel.call(server, stuck.object, 0, payload)
    }
    :queued_call_from_callback => {
      _ = call_into(edit kernel, call_into(edit kernel, app.main, free).thread, app)
      _ = kernel.call(app.main, stuck.object, 0, payload)
    }
    :call_in_progress => _ = kernel.call(app.main, free.object, 0, payload)
    :unreceived_callback =>
      _ = kernel.call(call_into(edit kernel, app.main, free).thread, app.object, 0, payload)
    :unreceived_reply => kernel.reply(call_into(edit kernel, app.main, free).thread, 0, payload)
    :watching_the_living => for object in living { kernel.watch(app.process, object) }
    :unreceived_notices => for object in dead { kernel.watch(app.process, object) }
  }
}
