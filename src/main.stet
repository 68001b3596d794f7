// horizon FOLDER [--days N] [--today DATE]
//
// Shows the stock board for FOLDER/feed.jsonl, and follows that file until the buyer quits. The
// problems that buyers have dealt with are saved in FOLDER/acknowledged.json.
import cli
import io
import screen_io { ScreenIo }
import system
import terminal
import time { Date }
import zone { Zone }
import extra/term_ui as ui
import ./app { App }
import ./board { Board }
import ./folder { Folder }
import ./projection { Horizon }
import ./stock { Day }
import ./view

// Shows which medicines will run out, and which batches will expire before they can be sold.
data Options {
  folder: cli.File,    // the folder that has feed.jsonl
  days: Horizon = 90,  // how many days to look ahead
  today: StartDate?,   // take this as today's date, and not the clock's
}

// The calendar ends with the year 9999, and the longest horizon has to fit before that.
type StartDate = Date where it.year <= 9988, "is too far ahead"

Options is cli.Cli { folder as "FOLDER", today as "--today DATE" }

const poll_interval = 500ms

// A key that comes sooner than this after the selected problem changed was meant for the old one.
pub const reading_time = 700ms

// How long the program has to finish after a signal such as SIGTERM.
const time_to_stop = 5s

type Calendar = fixed(Date) | local(Zone)

fn Calendar.today(self) -> Day {
  match self {
    :fixed(date) => date.day_number()
    :local(here) => here.to_local(Clock.now()).date.day_number()
  }
}

// The board is too large to copy for each key, as `ui.run` would to undo a panic.
fn run_on_screen(edit app: App, edit folder: Folder, calendar: Calendar) -> ui.Ending {
  var read_by = Clock.monotonic()
  (ending, received) = terminal.full_screen(time_to_stop, screen => with ScreenIo = screen.io() {
    ui.run_without_undo(
      ui.Options { theme: view.theme },
      (edit provider) => with ui.View = edit provider {
        // Polls wait for the reading time too, since a slow one would hold keys up until it's over.
        if ui.every("poll", poll_interval) and Clock.monotonic() >= read_by {
          shown = app.selected_problem()
          app.set_today(calendar.today())
          folder.poll(edit app)
          if app.selects_other_than(shown) { read_by = Clock.monotonic() + reading_time }
        }

        view.show(edit app)
        if app.request.take() is some(request) {
          if Clock.monotonic() < read_by {
            app.refuse(request)
          } else {
            folder.save(request, edit app)
          }
        }
      },
    )
  })

  // If a signal stopped the program, it exits by that signal once main has returned.
  if received is some(signal) { Signals.exit_with_signal(signal) }
  ending
}

pub fn main() -> u8 {
  options = cli.read<Options>("horizon") catch e { return cli.report(e) }
  calendar: Calendar = if options.today is some(date) {
    :fixed(date)
  } else {
    :local(zone.local(system.time_zone()) catch e { return io.report(2, "horizon: {e}") })
  }

  var app = App.new(Board.new(calendar.today(), options.days))
  var folder = Folder.new(options.folder.path())
  folder.read_feed(edit app) catch e { return io.report(1, "horizon: can't read {e}") }
  folder.poll(edit app)

  ending = run_on_screen(edit app, edit folder, calendar) catch e {
    return io.report(1, "horizon: can't use the terminal: {e}")
  }

  match ending {
    :quit => 0
    :interrupted => 130  // as a shell reports Ctrl-C
  }
}
