// Starting, following the feed and the clock, and quitting. The other tests of the whole program
// are in scenes/.
import server/scenarios { move_clock, remove_file, run_command, start_command, write_file }
import ./lines { recall, selling }
import ./scenes/scene { feed, open_board, screen, shows, with_feed }

test "the board follows the feed until q is pressed" with scenarios {
  with_feed(selling(10, 50), () => {
    board = open_board()
    expect shows(board, "in 5d")
    write_file(feed, selling(10, 50) + recall(0, "B1"))
    expect shows(board, " now ")
    board.type_text("q")
    expect board.wait_for_exit(1s) == 0
  })
}

test "the board notices an edit that leaves the feed the same size" with scenarios {
  with_feed(selling(10, 50), () => {
    board = open_board()
    expect shows(board, "in 5d")
    write_file(feed, selling(10, 70))
    expect shows(board, "in 7d")
  })
}

test "the board says that it's out of date while the feed is missing" with scenarios {
  with_feed(selling(10, 50), () => {
    board = open_board()
    expect shows(board, "in 5d")
    remove_file(feed)
    expect shows(board, "Out of date!") and shows(board, "in 5d")
    write_file(feed, selling(10, 70))
    expect shows(board, "in 7d") and not screen(board).contains("Out of date!")
    board.type_text("\x03")
    expect board.wait_for_exit(1s) == 130
  })
}

test "the board moves on to the next day by itself" with scenarios {
  with_feed("", () => {
    board = start_command("stock", has_terminal: true)
    expect shows(board, "from {time.date(Clock.now())}")
    tomorrow = time.date(Clock.now() + 24h)
    move_clock(24h)
    expect shows(board, "from {tomorrow}")
  })
}

test "it refuses to start without a feed, a terminal or sound options" with scenarios {
  with_feed("", () => {
    missing = run_command("elsewhere", has_terminal: true)
    expect missing.exit_code == 1 and missing.stderr.contains("feed.jsonl")
    piped = run_command("stock")
    expect piped.exit_code == 1 and piped.stderr.contains("can't use the terminal")
    expect run_command("stock --days 0").exit_code == 2
    expect run_command("stock --today 9999-12-31").exit_code == 2
  })
}
