// The board's files, and keeping the app in step with them. The feed is only ever read. Several
// boards can share the file of acknowledgements.
import file_details
import io
import json
import system { FileTime }
import ./acknowledgements { Acknowledgements, Request }
import ./app { App }
import ./problem { Problem }

// The screen is frozen while it waits for another board to finish saving.
const max_wait = 2s

// The coarsest clock that a disk keeps a file's time by, which is FAT's.
const disk_tick = 2s

// How a file looks from outside. A writer can put `modified` back, but not `changed`.
data Stamp { size: Int, device: Int, inode: Int, modified: FileTime, changed: FileTime }

// Returns none if the file is missing. Refuses a named pipe, which would freeze the board.
fn stamp_of(path: Path) -> Stamp? {
  found = try file_details.metadata(path, follow: true)
  if found.kind != :file { fail io.error(path, :not_file) }
  Stamp {
    size: found.size,
    device: found.device,
    inode: found.inode,
    modified: found.modified,
    changed: found.changed,
  }
}

type Watched {
  path: Path,
  // How the file looked just before it was last read.
  seen: Stamp? = none,
  // A second edit within a tick of the first can leave the file looking the same, so it's read once
  // more when that tick is over.
  recheck_at: MonotonicTime? = none,
}

// If this fails, the next call reads the file again, changed or not.
fn Watched.read_if_changed<E>(edit self, use: fn([u8]) fails E) {
  seen = @seen.take()
  current = stamp_of(@path)
  if current is none or current != seen {
    @recheck_at = Clock.monotonic() + disk_tick
    use(io.read(@path))
  } else if @recheck_at is some(due) and Clock.monotonic() >= due {
    @recheck_at = none
    use(io.read(@path))
  }

  @seen = current
}

pub type Folder {
  feed: Watched,
  acknowledged: Watched,
  // A failed save can leave its change in the file, where a power cut would undo it. These
  // problems are shown as open until a later save succeeds.
  unconfirmed: List<(Text, Problem)> = [],
}

pub fn Folder.new(path: Path) -> Folder {
  Folder {
    feed: Watched { path: "{path}/feed.jsonl" },
    acknowledged: Watched { path: "{path}/acknowledged.json" },
  }
}

pub fn Folder.read_feed(edit self, edit app: App) {
  @feed.read_if_changed(contents => app.catch_up(contents))
}

fn Folder.read_acknowledged(edit self, edit app: App) {
  @acknowledged.read_if_changed(contents => {
    var saved = json.decode_saved<Acknowledgements>(contents)
    for (code, problem) in @unconfirmed { saved.apply(:reopen(code, problem)) }
    app.set_acknowledged(saved)
  }) catch io.Error { reason: :missing, .. } {
    app.set_acknowledged(Acknowledgements.new())
  }
}

// A file that can't be read is tried again next time, and meanwhile the board says so.
pub fn Folder.poll(edit self, edit app: App) {
  claim Folder.read_feed called and Folder.read_acknowledged called
  claim (Folder.read_feed returned _ and Folder.read_acknowledged returned _)
    == app.alarms.is_empty()

  app.alarms.clear()
  @read_feed(edit app) catch e { app.alarms.push("Out of date! Can't read {e}") }
  @read_acknowledged(edit app) catch e {
    app.set_acknowledged(Acknowledgements.new())
    app.alarms.push("Every problem shows as open, since acknowledged.json can't be read: {e}")
  }
}

// Makes the change to what the file holds now, so that other buyers' changes are kept. The board
// shows it only once it's saved.
pub fn Folder.save(edit self, request: Request, edit app: App) {
  claim before App.set_acknowledged(_, _) { io.update returned _ }

  var changed = Acknowledgements.new()
  @acknowledged.seen = none
  io.update(@acknowledged.path, wait: max_wait, contents => {
    changed = if contents is some(saved) {
      json.decode_saved<Acknowledgements>(saved)
    } else {
      Acknowledgements.new()
    }

    changed.apply(request)
    json.encode(changed).into_bytes()
  }) catch e {
    if request is :acknowledge(code, problem) { @unconfirmed.push((code, problem)) }
    app.notice = "That wasn't saved: {e}"
    return
  }

  @unconfirmed.clear()
  app.notice.clear()
  app.set_acknowledged(changed)
}
