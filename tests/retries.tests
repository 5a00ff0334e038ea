// Sixteen clients make requests that cross on pools of four, and try again when one fails.
import callchain { Event, Kernel, ThreadId }
import random
import ./helpers { App, start }

const client_count = 16
const requests_each = 20

// The codes of the calls and replies.
const pass_on: u32 = 1
const answer: u32 = 2
const ok: u32 = 0
const failed: u32 = 1

type Client { callee: App, successes: Size = 0 }

type Run {
  kernel: Kernel,
  rng: random.Rng,
  servers: [App; 2],
  clients: Map<ThreadId, Client> = Map(),
}

test "requests that cross all succeed in the end, if those that fail are made again" (seed: u64) {
  var run = Run.begin(seed)
  var pending = List<(ThreadId, Event)>()
  for _ in 0..1_000_000 {
    while run.kernel.next_event() is some(ready) { pending.push(ready) }
    if pending.is_empty() { break }
    (thread, event) = pending.swap_remove(run.rng.below(pending.size))
    if run.clients.has(thread) {
      run.play_client(thread, event)
    } else {
      run.play_server(thread, event)
    }
  }

  expect run.clients.values().map(client => client.successes)
    == List.filled(client_count, requests_each)
  expect run.kernel.chain_views().is_empty()
  for server in run.servers { expect run.kernel.pool_view(server.process).threads <= 4 }
}

fn Run.begin(seed: u64) -> Run {
  var kernel = Kernel.new()
  menu = kernel.spawn("menu", 0)
  servers = [start(edit kernel, "tuner", 4), start(edit kernel, "player", 4)]
  var run = Run { kernel, rng: random.new(seed), servers }
  for _ in 0..client_count {
    thread = run.kernel.add_thread(menu)
    callee = servers[run.rng.below(2)]
    run.clients[thread] = Client { callee }
    _ = run.kernel.call(thread, callee.object, pass_on, "")
  }

  run
}

fn Run.play_client(edit self, thread: ThreadId, event: Event) {
  :reply(reply) = event else panic("expected a reply, but got {event}")
  edit client = @clients[thread]
  if reply.code == ok {
    client.successes += 1
    if client.successes == requests_each { return }
    client.callee = @servers[@rng.below(2)]
  }

  _ = @kernel.call(thread, client.callee.object, pass_on, "")
}

fn Run.play_server(edit self, thread: ThreadId, event: Event) {
  match event {
    :call(request) if request.code == pass_on => {
      other = if request.object == @servers[0].object { @servers[1] } else { @servers[0] }
      _ = @kernel.call(thread, other.object, answer, "") catch :would_deadlock {
        @kernel.reply(thread, failed, "")
      }
    }
    :call(_) => @kernel.reply(thread, ok, "")
    :reply(reply) => @kernel.reply(thread, reply.code, "")
    :one_way(_) | :server_died(_) | :death_notice(_) => panic("nothing here sends or dies")
  }
}
