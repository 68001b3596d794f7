// A key doesn't land on a problem that the buyer hasn't had time to read.
import server/scenarios { read_file, write_file }
import ../lines { order, product, purchase, recall, receipt, selling }
import ./scene { acknowledged, add_to_feed, feed, open_board, screen, shows, with_feed }

// Aspirin has a shortage and waste, and Baclofen has a later shortage.
fn three_problems() -> Text {
  selling(10, 90, expires: 4)
    + purchase("P1", 5000, 8)
    + selling(10, 70, code: "B", name: "Baclofen")
}

type Meanwhile = longer_gap | setback | gap_closed | product_gone | small_order | other_product

fn Meanwhile.feed(self) -> Text {
  match self {
    :longer_gap => three_problems() + recall(0, "B1")
    :setback => three_problems() + purchase("P1", 4000, 8, day: 0)
    :gap_closed => three_problems() + receipt(0, "B2", 30)
    :product_gone => selling(10, 70, code: "B") + order(0, 1, "B")
    :small_order => three_problems() + order(0, 11)
    :other_product => three_problems() + recall(0, "B1", "B")
  }
}

test "a key that was meant for a small shortage doesn't acknowledge a large one" with scenarios {
  with_feed(selling(10, 50) + purchase("P1", 5000, 6), () => {
    board = open_board()
    expect shows(board, "! Short of 10 units on 12 Jan")
    add_to_feed(purchase("P1", 0, 6))
    expect shows(board, "! Short of 850 units")
    board.type_text("a")
    expect shows(board, "That wasn't acknowledged") and read_file(acknowledged) is none

    scenarios.wait(1s)
    board.type_text("a")
    expect shows(board, "✓ Aspirin") and not screen(board).contains("That wasn't")
  })
}

test "as the screen changes, a counts just if the buyer has read that problem" with scenarios {
  (meanwhile, keys) = (each(Meanwhile.all), each("", "o", "\r"))
  with_feed(three_problems(), () => {
    board = open_board()
    board.type_text(keys)
    expect shows(board, "! Short of 30 units")
    write_file(feed, meanwhile.feed())
    expect shows(board, "last event 7 Jan")
    board.type_text("a")
    scenarios.wait(1s)
    expect (read_file(acknowledged) is not none) == (meanwhile is :small_order | :other_product)
  })
}

// Reading takes no time here, but a large feed would hold an early key up until it counted.
test "the feed isn't read while the buyer reads a problem that has just changed" with scenarios {
  with_feed(three_problems(), () => {
    board = open_board()
    expect shows(board, "! Short of 30 units")
    add_to_feed(recall(0, "B1"))
    while screen(board).contains("! Short of 30 units") { scenarios.wait(50ms) }

    add_to_feed(product(code: "C"))
    scenarios.wait(600ms)
    expect screen(board).contains("2 products") and shows(board, "3 products")
  })
}

test "two buyers who go for the same problem don't acknowledge the next" with scenarios {
  with_feed(three_problems(), () => {
    (mine, theirs) = (open_board(), open_board())
    expect shows(mine, "! Short of 30 units") and shows(theirs, "! Short of 30 units")
    theirs.type_text("a")
    expect shows(mine, "! 40 units of batch B1")
    mine.type_text("a")
    scenarios.wait(1s)
    expect shows(mine, "! 40 units of batch B1") and shows(theirs, "! 40 units of batch B1")
  })
}
