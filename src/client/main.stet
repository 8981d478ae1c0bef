import cli
import io
import settings
import /share/ids { SubmissionId }
import ./fetching
import ./repairing
import ./reports
import ./sending
import ./session { Server }
import ./skipping { Pattern }
import ./source { Source }

// Sends folders to the parcel server, and gets them back. TOKEN holds your token.
// The exit code is 1 if a submission is incomplete, 2 for a bad option and 3 for any other failure.
data Options {
  server: settings.Peer,  // the server's HOST:PORT
  command: Action,
}

Options is cli.Cli { command as "COMMAND" }

type Action =
  | send(folder: cli.File, Sending)  // submit a folder, or carry on with one that was interrupted
  | list  // list the submissions that you may see
  | status(id: SubmissionId)  // say what keeps a submission from being complete
  | fetch(id: SubmissionId, Destination)  // save a complete submission as a folder

data Sending {
  repair: Bool,             // also restore whatever the server's disk has lost of this folder
  skip: List<cli.AnyText>,  // leave out what matches, such as .env, '*.log' or ./build
}

data Destination {
  into: cli.File,  // the folder to put it in
}

fn main() -> u8 {
  options = cli.read<Options>("client") catch e { return cli.report(e) }
  token = settings.secret("TOKEN") else return io.report(2, "client: TOKEN isn't set")
  run(Server { address: options.server, token }, options.command) catch e {
    io.report(3, "client: {e}")
  }
}

fn run(server: Server, action: Action) -> u8 {
  match action {
    :send(folder, Sending { repair, skip }) => {
      patterns = skip.map(text => parse_pattern(text.text())) catch e { return cli.report(e) }
      source = Source.scan(folder.path(), patterns)

      // The repair comes first, so that it's done even if the listing is refused.
      is_sound = not repair or repairing.repair(server, source)
      code = report(server, sending.send(server, source))
      reports.print_skipped(source.skipped)
      if is_sound { code } else { 3 }
    }
    :status(id) => report(server, id)
    :fetch(id, Destination { into }) => {
      if not reports.print_status(server, id) { return 1 }
      Console.print("saved as {into.text()}/{fetching.fetch(server, id, into.path())}")
      0
    }
    :list => {
      reports.print_list(server)
      0
    }
  }
}

fn parse_pattern(text: Str) -> Pattern {
  Pattern.parse(text) else fail cli.invalid("client", "--skip {text} has an empty name, . or ..")
}

fn report(server: Server, id: SubmissionId) -> u8 {
  if reports.print_status(server, id) { 0 } else { 1 }
}
