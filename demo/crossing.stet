// Two requests cross, and one is refused as a deadlock. It's tried again through a turnstile, and
// gets through. crossing.txt has what this prints.
import callchain { Kernel, ThreadId, Turnstile }

const ok: u32 = 0
const busy: u32 = 1

fn main() {
  var kernel = Kernel.new()
  menu = kernel.spawn("menu", pool_limit: 0)
  tuner = kernel.publish(kernel.spawn("tuner", pool_limit: 1), "control")
  player = kernel.publish(kernel.spawn("player", pool_limit: 1), "control")

  // Two threads of the menu each have a request, and to serve it, each server calls the other.
  requests = Map.of_pairs([(kernel.add_thread(menu), tuner), (kernel.add_thread(menu), player)])
  var turnstile = Turnstile<ThreadId>.new()
  for client, _ in requests { turnstile.add(client) }

  loop {
    while turnstile.next(kernel) is some(client) {
      _ = kernel.call(client, requests[client], 0, "")
    }

    (thread, event) = kernel.next_event() else break
    match event {
      :call(request) if request.sender == menu => {
        other = if request.object == tuner { player } else { tuner }
        _ = kernel.call(thread, other, 0, "") catch :would_deadlock {
          Console.print("{kernel.deadlock_views(thread, other).size} requests clash")
          kernel.reply(thread, busy, "")  // This frees the thread that the other request needs.
        }
      }
      :call(_) => kernel.reply(thread, ok, "")
      :reply(reply) if requests.has(thread) => {
        Console.print("menu/{thread}: {if reply.code == ok { "done" } else { "busy" }}")
        if reply.code == busy { turnstile.retry(thread) }
      }
      :reply(reply) => kernel.reply(thread, reply.code, reply.payload)
      :one_way(_) | :server_died(_) | :death_notice(_) => panic("nothing here sends or dies")
    }
  }
}
