// The board's files, and keeping the app in step with them.
import io
import ./app { App }

pub type Folder {
  feed: Path,
  // How the file looked just before it was last read.
  feed_seen: io.Stat? = none,
}

pub fn Folder.new(path: Path) -> Folder { Folder { feed: "{path}/feed.jsonl" } }

pub fn Folder.read_feed(edit self, edit app: App) {
  seen = @feed_seen.take()
  current = io.stat(@feed)
  if current is none or current != seen { app.catch_up(io.read(@feed)) }
  @feed_seen = current
}

// A file that can't be read is tried again next time, and meanwhile the board says so.
pub fn Folder.poll(edit self, edit app: App) {
  app.feed_failure = none
  @read_feed(edit app) catch e { app.feed_failure = "Can't read {e}" }
}
