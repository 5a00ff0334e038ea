import callchain { Kernel, Turnstile }
import ./helpers { call_into, receiver_of, start }

test "a retry runs alone, and the requests around it run together" {
  var kernel = Kernel.new(), turnstile = Turnstile<Text>.new()
  menu = start(edit kernel, "menu", 0)
  tuner = start(edit kernel, "tuner", 1)
  server = call_into(edit kernel, menu.main, tuner).thread
  turnstile.add("before")
  turnstile.retry("refused")
  for job in ["after", "last"] { turnstile.add(job) }
  expect turnstile.next(kernel) == "before"
  expect turnstile.next(kernel) is none

  kernel.reply(server, 0, "")
  _ = kernel.receive(menu.main)
  expect turnstile.next(kernel) == "refused"
  _ = receiver_of(edit kernel, kernel.send(menu.main, tuner.object, 0, ""))
  expect turnstile.next(kernel) is none

  kernel.finish(server)
  expect turnstile.next(kernel) == "after"
  _ = call_into(edit kernel, menu.main, tuner)
  expect turnstile.next(kernel) == "last"
  expect turnstile.next(kernel) is none
}

test "a retry's turn ends, whichever side of it dies" {
  var kernel = Kernel.new(), turnstile = Turnstile<Text>.new()
  menu = start(edit kernel, "menu", 0)
  tuner = start(edit kernel, "tuner", 1)
  turnstile.retry("refused")
  expect turnstile.next(kernel) == "refused"
  server = call_into(edit kernel, menu.main, tuner).thread
  turnstile.add("after")

  if each(true, false) {
    kernel.kill(tuner.process)
  } else {
    kernel.kill(menu.process)
    expect turnstile.next(kernel) is none
    kernel.reply(server, 0, "")
  }

  expect turnstile.next(kernel) == "after"
}
