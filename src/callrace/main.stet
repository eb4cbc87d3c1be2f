// callrace [--json] SETUP [FEED]
//
// Exits with 2 if any input can't be used, and with 3 if output was lost.
import callrace { Desk, Unknown }
import cli
import io
import json
import system
import ./render

// Labels each candidate in the contests of SETUP, by the reports and estimates in FEED, or on
// standard input if there's no FEED.
data Options {
  setup: cli.File,
  feed: cli.File?,
  json: Bool,  // print JSON instead of tables
}

Options is cli.Cli { setup as "SETUP", feed as "FEED" }

type BadInput { message: Text }

fn open_desk(setup: cli.File) -> Desk {
  contents = io.read(setup.path()) catch e { fail BadInput { message: "{e}" } }
  Desk(callrace.read_setup(contents) catch e {
    fail BadInput { message: "setup: {e.public_message()}" }
  })
}

// No line is ever skipped, since it may be the correction that would undo a call.
fn read_feed(edit election: Desk, feed: cli.File?) {
  var line_number = 0
  io.reader_or_stdin(feed?.path()).each_line(line => {
    line_number += 1
    if line.trim().is_empty() { return }
    election.apply(callrace.read_update(line)) catch e {
      reason = match e {
        json.Error(unreadable) => unreadable.public_message()
        Unknown(unknown) => "{unknown}"
      }

      fail BadInput { message: "feed line {line_number}: {reason}" }
    }
  }) catch io.Error(e) {
    fail BadInput { message: "{e}" }
  }
}

fn run(options: Options) -> Text {
  var election = open_desk(options.setup)
  read_feed(edit election, options.feed)
  assessments = election.assess_all()
  if options.json { render.as_json(assessments) } else { render.as_text(assessments) }
}

fn main() -> u8 {
  options = cli.read<Options>("callrace") catch e { return cli.report(e) }
  output = run(options) catch e {
    return io.report(2, "callrace: {system.unquoted_line(e.message)}")
  }

  io.write_stdout(output) catch e { return io.report(3, "callrace: output was lost: {e}") }

  0
}
