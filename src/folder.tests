import file_details
import system { FakeDisk }
import tasks
import ./board { Board }
import ./lines { selling, today }

const feed: Path = "stock/feed.jsonl"

with Fs, Disk, FileInfo, FileControl = FakeDisk.new()

fn Folder.settle(edit self, edit app: App) {
  for _ in 0..6 {
    _ = tasks.sleep(500ms)
    @poll(edit app)
  }
}

// Leaves the file's time as it was.
fn edit_in_place(contents: Str) {
  before = io.stat(feed) else panic("there's a feed")
  io.open_to_write(feed).write_at(0, contents)
  file_details.set_times(feed, before.modified, before.modified)
}

test "an edit within one tick of the disk's clock is noticed, even if it keeps the size" {
  var folder = Folder.new("stock"), app = App.new(Board.new(today, 20))
  io.make_folders("stock")
  io.save(feed, selling(10, 70))
  tick = Fs.time
  edit_in_place(selling(10, 70))
  before = stamp_of(feed)
  folder.poll(edit app)

  // A real disk's clock may not have moved since the last write, but the fake one's always has.
  Fs.time = tick
  edit_in_place(selling(10, 50))
  expect stamp_of(feed) == before

  for _ in 0..5 {
    _ = tasks.sleep(500ms)
    folder.poll(edit app)
  }

  expect app.board.rows.get("A")?.outlook.available == 50
}

test "an edit that keeps the size and puts the time back is noticed, however late it comes" {
  var folder = Folder.new("stock"), app = App.new(Board.new(today, 20))
  io.make_folders("stock")
  io.save(feed, selling(10, 70))
  folder.settle(edit app)
  edit_in_place(selling(10, 50))
  folder.settle(edit app)
  expect app.board.rows.get("A")?.outlook.available == 50
}

type Units = Int where 10 <= it <= 89  // All of these give a feed of the same size.

type Change = replace(Units) | edit_quietly(Units) | remove

test "whatever is done to the feed, the board soon shows it or raises an alarm" (
  changes: List<Change>,
) {
  var folder = Folder.new("stock"), app = App.new(Board.new(today, 20)), in_feed: Units? = none
  io.make_folders("stock")
  for change in changes.first_items(10) {
    match change {
      :replace(units) => {
        io.save(feed, selling(10, units))
        in_feed = units
      }
      :edit_quietly(units) => if in_feed is not none {
        edit_in_place(selling(10, units))
        in_feed = units
      }
      :remove => {
        io.remove(feed)
        in_feed = none
      }
    }

    folder.settle(edit app)
    expect app.alarms.is_empty() == (in_feed is not none)
    if in_feed is some(units) { expect app.board.rows.get("A")?.outlook.available == units }
  }
}
