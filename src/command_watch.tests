// `juggler watch`.
import extra/tui
import server/scenarios { start_command }
import ./main { juggler, printed, with_tool }

with scenarios

test "watching a show doesn't change it" {
  options = "3 --beats 12 --blind --throw-error 3"
  (_, some(ending)) = juggler("run {options}").stdout.cut_text("\n\n") else panic("no report")
  expect ending.contains("DROPPED")
  expect juggler("watch {options}").stdout.ends_with(ending)
}

test "watching a show with a refill doesn't change it" {
  options = "423 --throw-error 0 --beats 24 --refill 6"
  (_, some(ending)) = juggler("run {options}").stdout.cut_text("\n\n") else panic("no report")
  output = juggler("watch {options}").stdout
  expect output.ends_with(ending)

  // The third ball is in a cup when the two are back, at 3.234 s. Both are in play by 4.160 s.
  expect output.contains("\n3.225 s, 1 held + 0 flying + 2 dropped = 3, last drop: collision\n")
  expect output.contains("\n3.250 s, 3 held + 0 flying + 0 dropped = 3, last drop: collision\n")
  expect output.contains("\n4.175 s, 1 held + 2 flying + 0 dropped = 3, last drop: collision\n")
}

test "in a terminal, each frame replaces the last, and the show takes its real time" {
  with_tool(() => {
    start = Clock.monotonic()
    juggler = start_command("watch 3 --beats 4 --slow 2", has_terminal: true)
    expect juggler.wait_for_exit(1m) == 0
    expect 2368ms <= Clock.monotonic() - start <= 2500ms

    var pane = tui.Pane.new(80, 40, 0)
    _ = pane.push(juggler.terminal_output().bytes)
    screen = pane.frame(0).text()
    expect screen.starts_with("Pattern 3") and screen.count("\\_") == 2
    expect screen.contains("1.184 s, 0 held + 3 flying + 0 dropped = 3")
  })
}

test "a late prediction is named under the picture, and in the list after it" {
  output = juggler("watch 3 --throw-error 3 --beam 20:60 --beam 60:20 --beats 5").stdout
  expect output.contains("last drop: late prediction\n")
  expect output.contains("ball 2, the 3 on beat 2: DROPPED, late prediction. It came down")
}

const every_frame: [u8] = embed "command_watch.txt"

test "in a pipe, every frame is printed, as two balls fall, roll back and are put back" {
  arguments =
    "watch 2 --beat 50 --dwell 50 --carry 0 --cup 41 --blind --throw-error 20 --refill 1 --beats 6"
  expect juggler(arguments) == printed(every_frame.utf8_lossy())
}
