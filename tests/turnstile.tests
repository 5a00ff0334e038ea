import callchain { Kernel, ThreadId, Turnstile }
import ./helpers {
  Television, call_into, next_after_finish, next_after_reply, queue_call, receiver_of, start,
  start_television,
}

test "a retry runs alone, and the requests around it run together" {
  var kernel = Kernel.new(), turnstile = Turnstile<Text>.new()
  menu = start(edit kernel, "menu", 0)
  tuner = start(edit kernel, "tuner", 1)
  server = call_into(edit kernel, menu.main, tuner).thread
  turnstile.add("before")
  turnstile.retry("refused")
  for job in ["after", "last"] { turnstile.add(job) }
  expect turnstile.next(kernel) == "before"
  expect turnstile.next(kernel) is none

  kernel.reply(server, 0, "")
  _ = kernel.receive(menu.main)
  expect turnstile.next(kernel) == "refused"
  _ = receiver_of(edit kernel, kernel.send(menu.main, tuner.object, 0, ""))
  expect turnstile.next(kernel) is none

  kernel.finish(server)
  expect turnstile.next(kernel) == "after"
  _ = call_into(edit kernel, menu.main, tuner)
  expect turnstile.next(kernel) == "last"
  expect turnstile.next(kernel) is none
}

test "a retry's turn ends, whichever side of it dies" {
  var kernel = Kernel.new(), turnstile = Turnstile<Text>.new()
  menu = start(edit kernel, "menu", 0)
  tuner = start(edit kernel, "tuner", 1)
  turnstile.retry("refused")
  expect turnstile.next(kernel) == "refused"
  server = call_into(edit kernel, menu.main, tuner).thread
  turnstile.add("after")

  if each(true, false) {
    kernel.kill(tuner.process)
  } else {
    kernel.kill(menu.process)
    expect turnstile.next(kernel) is none
    kernel.reply(server, 0, "")
  }

  expect turnstile.next(kernel) == "after"
}

test "a retry whose call is refused outright holds nothing up" {
  var kernel = Kernel.new(), turnstile = Turnstile<ThreadId>.new()
  Television { tuner, player, a, b, c, .. } = start_television(edit kernel)
  for client in [a, b] { turnstile.retry(client) }
  turnstile.add(c)
  kernel.kill(tuner.process)
  expect turnstile.next(kernel) == a
  expect kernel.call(a, tuner.object, 0, "") fails :dead_process

  expect turnstile.next(kernel) == b
  server = call_into(edit kernel, b, player).thread
  expect turnstile.next(kernel) is none
  kernel.reply(server, 0, "")
  expect turnstile.next(kernel) == c
}

test "a one-way call that's tried again follows those that were sent meanwhile" {
  var kernel = Kernel.new(), turnstile = Turnstile<Text>.new()
  Television { tuner, player, a, b, .. } = start_television(edit kernel)
  tuning = call_into(edit kernel, a, tuner).thread
  playing = receiver_of(edit kernel, kernel.send(b, player.object, 0, "3"))
  crossing = queue_call(edit kernel, tuning, player)
  expect kernel.call(playing, tuner.object, 0, "") fails :would_deadlock

  turnstile.add("4")
  expect turnstile.next(kernel) == "4"
  later = kernel.send(b, player.object, 0, "4")
  expect next_after_finish(edit kernel, playing) == crossing
  turnstile.retry("3")
  expect turnstile.next(kernel) is none
  expect next_after_reply(edit kernel, playing, tuning) == later

  // It waits for both of the requests that are under way, whichever ends first.
  for server in each([tuning, playing], [playing, tuning]) {
    expect turnstile.next(kernel) is none
    if server == tuning { kernel.reply(server, 0, "") } else { kernel.finish(server) }
  }

  expect turnstile.next(kernel) == "3"
}
