import cli
import io
import printf
import settings
import /share/entries { EntryPath }
import /share/ids { SubmissionId }
import ./fetching
import ./repairing
import ./reports
import ./sending
import ./session { Server }
import ./skipping { Pattern }
import ./source { Source }

// Sends folders to the parcel server, and gets them back. TOKEN holds your token.
// The exit code is 1 if a submission is incomplete, 2 for a bad option and 3 for any other failure.
data Options {
  server: settings.Peer,  // the server's HOST:PORT
  command: Action,
}

Options is cli.Cli { command as "COMMAND" }

type Action =
  | send(folder: cli.File, Sending)    // submit a folder, or carry on with one that was interrupted
  | list                               // list the submissions that you may see
  | status(id: SubmissionId)           // say what keeps a submission from being complete
  | fetch(id: SubmissionId, Fetching)  // save a complete submission as a folder

data Sending {
  repair: Bool,             // also restore whatever the server's disk has lost of this folder
  skip: List<cli.AnyText>,  // leave out what matches, such as .env, '*.log' or ./build
}

data Fetching {
  into: cli.File,      // the folder to put it in
  only: cli.AnyText?,  // save just what's inside this folder of it, such as apps/web
}

pub fn main() -> u8 {
  options = cli.read<Options>("client") catch e { return cli.report(e) }
  token = settings.secret("TOKEN") else return io.report(2, "client: TOKEN isn't set")
  run(Server { address: options.server, token }, options.command) catch e {
    io.report(3, "client: {e}")
  }
}

fn run(server: Server, action: Action) -> u8 {
  match action {
    :send(folder, Sending { repair, skip }) => {
      patterns = skip.map(text => parse_pattern(text.text())) catch e { return cli.report(e) }
      source = Source.scan(folder.path(), patterns)

      // The repair comes first, so that it's done even if the listing is refused.
      is_sound = not repair or repairing.repair(server, source)
      code = report(server, sending.send(server, source))
      reports.print_skipped(source.skipped)
      if is_sound { code } else { 3 }
    }
    :status(id) => report(server, id)
    :fetch(id, Fetching { into, only }) => {
      folder = only.map(text => parse_folder(text.text())) catch e { return cli.report(e) }
      if not reports.print_status(server, id) { return 1 }
      name = fetching.fetch(server, id, folder, into.path())

      // The team chose the folder's name.
      Console.print("saved as {into.text()}/{printf.replace_control_chars(name)}")
      0
    }
    :list => {
      reports.print_list(server)
      0
    }
  }
}

fn parse_pattern(text: Str) -> Pattern {
  Pattern.parse(text) catch e {
    fail cli.invalid("client", match e {
      :double_star => "--skip {text} can't have **, but a name alone matches at any depth"
      :improper_name => "--skip {text} has an empty name, . or .."
    })
  }
}

fn parse_folder(text: Str) -> EntryPath {
  EntryPath.of(text.trim_suffix("/").trim_prefix("./"))
    else fail cli.invalid("client", "--only {text} has an empty name, . or .., or is too long")
}

fn report(server: Server, id: SubmissionId) -> u8 {
  if reports.print_status(server, id) { 0 } else { 1 }
}
