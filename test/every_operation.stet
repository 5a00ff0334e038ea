// Uses every operation of the package, for test/releases.sh to release from another project.
import callchain { Kernel, Turnstile }

fn main() {
  var kernel = Kernel.new()
  menu = kernel.spawn("menu", pool_limit: 0)
  player = kernel.spawn("player", pool_limit: 1)
  control = kernel.publish(player, "control")
  (caller, listener) = (kernel.main_thread(menu), kernel.add_thread(menu))
  kernel.set_notice_thread(listener)
  kernel.watch(menu, control)

  kernel.send(caller, control, 0, "volume")
  _ = kernel.call(caller, control, 0, "mute", is_urgent: true)
  some((server, :one_way(_))) = kernel.next_event() else panic("no one-way call")
  if kernel.process_of(server) != player { panic("the wrong process") }
  if kernel.pool_view(player).queued != 1 { panic("the call isn't queued") }
  if kernel.held_up_by(caller) != [server] { panic("the wrong thread is holding it up") }
  if not kernel.deadlock_views(listener, control).is_empty() { panic("nothing crosses") }
  Console.print(kernel.describe_chains().trim_end())

  kernel.finish(server)
  some(:call(_)) = kernel.receive(server) else panic("no call")
  kernel.reply(server, 0, "muted")
  kernel.kill(player)
  if not kernel.chain_views().is_empty() { panic("a chain is still open") }
  some(:reply(_)) = kernel.receive(caller) else panic("no reply")
  some(:death_notice(_)) = kernel.receive(listener) else panic("no notice")

  var turnstile = Turnstile<Text>.new()
  turnstile.retry("refused")
  turnstile.add("new")
  if turnstile.next(kernel) != "refused" { panic("the retry isn't first") }
}
