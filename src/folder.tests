import file_details
import system { FakeDisk }
import tasks
import ./board { Board }
import ./lines { selling, today }

const feed: Path = "stock/feed.jsonl"

with Fs, Disk, FileInfo, FileControl = FakeDisk.new()

test "an edit within one tick of the disk's clock is noticed, even if it keeps the size" {
  var folder = Folder.new("stock"), app = App.new(Board.new(today, 20))
  io.make_folders("stock")
  io.save(feed, selling(10, 70))
  folder.poll(edit app)
  before = io.stat(feed) else panic("there's a feed")

  // A real disk's clock may not have moved since the last write, but the fake one's always has.
  io.open_to_write(feed).write_at(0, selling(10, 50))
  file_details.set_times(feed, before.modified, before.modified)
  expect io.stat(feed) == before

  for _ in 0..5 {
    _ = tasks.sleep(500ms)
    folder.poll(edit app)
  }

  expect app.board.rows.get("A")?.outlook.available == 50
}
