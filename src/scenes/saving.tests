// Saving acknowledgements, with several buyers and a disk that fails.
import sim
import server/scenarios { power_loss, read_file, set_disk_fault, write_file }
import ../lines { selling }
import ./scene { acknowledged, open_board, shows, with_feed }

fn two_shortages() -> Text {
  selling(10, 50) + selling(10, 70, code: "B", name: "Baclofen")
}

// Acknowledges a second problem while things fail, cuts the power and starts again.
fn check_nothing_shown_is_lost(replay: Str = "") {
  with_feed(two_shortages(), () => {
    board = open_board()
    expect shows(board, "! Aspirin")
    board.type_text("a")
    expect shows(board, "✓ Aspirin")
    was_shown = simulate(replay: replay, () => {
      board.type_text("\x1b[Ba")
      shows(board, "✓ Baclofen")
    })

    power_loss()
    reopened = open_board()
    expect shows(reopened, "✓ Aspirin")
    if was_shown { expect shows(reopened, "✓ Baclofen") }
  })
}

test "two buyers acknowledge at once, and each sees both" with scenarios {
  with_feed(two_shortages(), () => {
    boards = [open_board(), open_board()]
    expect boards.all(board => shows(board, "! Baclofen"))
    simulate(only: [], () => {
      // The simulator may otherwise pause a board for longer than `shows` waits.
      sim.set_max_delay(20ms)
      boards[0].type_text("a")
      boards[1].type_text("\x1b[Ba")
      expect boards.all(board => shows(board, "✓ Aspirin") and shows(board, "✓ Baclofen"))
    })
  })
}

test "whatever fails during a save, no acknowledgement that was shown is lost" with scenarios {
  check_nothing_shown_is_lost()
}

test "a save that fails after its file is in place isn't shown as done" with scenarios {
  check_nothing_shown_is_lost(replay: "error(Disk.sync_yielding, 2, failed(other))")
}

test "a problem stays open if its acknowledgement can't be saved" with scenarios {
  with_feed(two_shortages(), () => {
    board = open_board()
    expect shows(board, "! Aspirin")
    set_disk_fault(:full)
    board.type_text("a")
    expect shows(board, "That wasn't saved") and shows(board, "! Aspirin")
    set_disk_fault(:ok)
    board.type_text("a")
    expect shows(board, "✓ Aspirin")
  })
}

test "a damaged file of acknowledgements is reported, and left alone" with scenarios {
  with_feed(two_shortages(), () => {
    write_file(acknowledged, "oops")
    board = open_board()
    expect shows(board, "Every problem shows as open")
    board.type_text("a")
    expect shows(board, "That wasn't saved") and read_file(acknowledged) == "oops"
  })
}
