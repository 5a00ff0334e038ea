// A television whose menu, tuner and player are separate processes. The menu has no pool, so the
// player can only reach its screen by calling back.
import callchain { Event, Kernel, ObjectId, ProcessId, Request, ThreadId }

// The codes of the calls and replies.
const tune: u32 = 1
const play: u32 = 2
const show: u32 = 3
const set_volume: u32 = 4
const ok: u32 = 0
const failed: u32 = 1

type Television { menu: ProcessId, screen: ObjectId, tuner: Service, player: Service }
type Service { process: ProcessId, object: ObjectId }

fn main() {
  var kernel = Kernel.new()
  menu = kernel.spawn("menu", pool_limit: 0)
  menu_thread = kernel.main_thread(menu)
  var tv = Television {
    menu,
    screen: kernel.publish(menu, "screen"),
    tuner: start_service(edit kernel, "tuner", menu),
    player: start_service(edit kernel, "player", menu),
  }

  Console.print("== A callback runs on the thread that's waiting")
  _ = kernel.call(menu_thread, tv.tuner.object, tune, "news")
  run(edit kernel, edit tv)

  Console.print("== One-way calls keep their order")
  for level in ["3", "4", "5"] {
    kernel.send(menu_thread, tv.player.object, set_volume, level)
  }

  run(edit kernel, edit tv)

  Console.print("== The tuner crashes in the middle of a call")
  _ = kernel.call(menu_thread, tv.tuner.object, tune, "static")
  run(edit kernel, edit tv)

  Console.print("== The new tuner takes calls")
  _ = kernel.call(menu_thread, tv.tuner.object, tune, "films")
  run(edit kernel, edit tv)
}

fn start_service(edit kernel: Kernel, name: Str, watcher: ProcessId) -> Service {
  process = kernel.spawn(name, pool_limit: 4)
  object = kernel.publish(process, "control")
  kernel.watch(watcher, object)
  Service { process, object }
}

// Plays each thread that has an event, until none has.
fn run(edit kernel: Kernel, edit tv: Television) {
  while kernel.next_event() is some((thread, event)) {
    if kernel.process_of(thread) == tv.menu {
      run_menu(edit kernel, edit tv, thread, event)
    } else {
      run_service(edit kernel, tv, thread, event)
    }
  }
}

fn run_menu(edit kernel: Kernel, edit tv: Television, thread: ThreadId, event: Event) {
  match event {
    :call(request) => {
      Console.print("menu: showing {request.payload.utf8_lossy()}, in this chain:")
      Console.print(kernel.describe_chains().trim_end())
      kernel.reply(thread, ok, "")
    }
    :reply(reply) =>
      Console.print(if reply.code == ok { "menu: tuned" } else { "menu: no picture" })
    :server_died(call) => Console.print("menu: call #{call} failed, because its server died")
    :death_notice(object) => if object == tv.tuner.object {
      Console.print("menu: restarting the tuner")
      tv.tuner = start_service(edit kernel, "tuner", tv.menu)
    }
    :one_way(_) => panic("the menu has no pool")
  }
}

// A service makes at most one call for each that it runs, and passes on how that went.
fn run_service(edit kernel: Kernel, tv: Television, thread: ThreadId, event: Event) {
  match event {
    :call(request) if request.code == tune and request.payload == "static" =>
      kernel.kill(tv.tuner.process)
    :call(request) if request.code == tune =>
      pass_on(edit kernel, thread, tv.player.object, play, request)
    :call(request) => pass_on(edit kernel, thread, tv.screen, show, request)
    :reply(reply) => kernel.reply(thread, reply.code, reply.payload)
    :server_died(_) => kernel.reply(thread, failed, "")
    :one_way(request) => {
      Console.print("player: volume {request.payload.utf8_lossy()}")
      kernel.finish(thread)
    }
    :death_notice(_) => panic("only the menu watches")
  }
}

// If the next call is refused, as when its server is already dead, the caller still needs a reply.
fn pass_on(edit kernel: Kernel, thread: ThreadId, object: ObjectId, code: u32, request: Request) {
  _ = kernel.call(thread, object, code, request.payload) catch _ {
    kernel.reply(thread, failed, "")
  }
}
