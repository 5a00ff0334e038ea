// A key press goes ahead of 200 updates that are queued for a busy player. The first update already
// has the player's thread, and the key press is next. urgent.txt has what this prints.
import callchain { Kernel }

fn main() {
  var kernel = Kernel.new()
  menu = kernel.main_thread(kernel.spawn("menu", pool_limit: 0))
  player = kernel.spawn("player", pool_limit: 1)
  keys = kernel.publish(player, "keys")
  for number in 1..=200 {
    channel = kernel.publish(player, "channel {number}")
    kernel.send(menu, channel, 0, "update {number}")
  }

  kernel.send(menu, keys, 0, "mute", is_urgent: true)

  for _ in 0..3 {
    some((thread, :one_way(request))) = kernel.next_event() else panic("the player has work")
    Console.print(request.payload.utf8_lossy())
    kernel.finish(thread)
  }
}
