import system { FakeLog, FakeStdout }

test "the menu gets its callbacks, its error and its notice" {
  var stdout = FakeStdout.new()
  code = with Console = edit stdout, Log = FakeLog.new() { main() }
  expect code == 0
  expect stdout.out.utf8_lossy() == """
    == A callback runs on the thread that's waiting
    menu: showing news, in this chain:
    menu/0
      -> #0 tuner.control, on tuner/3
      -> #1 player.control, on player/4
      -> #2 menu.screen, back on menu/0
    menu: tuned
    == One-way calls keep their order
    player: volume 3
    player: volume 4
    player: volume 5
    == The tuner crashes in the middle of a call
    menu: call #6 failed, because its server died
    menu: restarting the tuner
    == The new tuner takes calls
    menu: showing films, in this chain:
    menu/0
      -> #7 tuner.control, on tuner/6
      -> #8 player.control, on player/4
      -> #9 menu.screen, back on menu/0
    menu: tuned

    """
}
