// Starts a server, and runs the real client against it, on simulated machines.
import tasks
import server/scenarios { CommandResult, host, main_host, wait }
import /src/client/main as client_program
import /src/main as server_program
import ./folders { contents_on, write_project }
import ./stand_in { StandIn }
import ./tunnel { Tunnel }

const roster: [Str] = [
  "TEAMS=red:red-0123456789abcdef,blue:blue-0123456789abcdef,green:green-0123456789abcdef",
  "ORGANIZERS=ann:ann-0123456789abcdef",
]

// With no quota, the server has its default.
fn server_arguments(quota_mib: Int?) -> List<Text> {
  var arguments: List<Text> = ["--listen", "0.0.0.0:8090", "--data", "data"]
  if quota_mib is some(quota) { arguments.extend(["--quota-mib", "{quota}"]) }
  arguments
}

// Each team and organizer has an empty machine of its own. `data` has the files that the server's
// data folder begins with.
pub fn with_server(
  quota_mib: Int? = none,
  data: [(Str, [u8])] = [],
  tunnel: Tunnel? = none,
  scene: fn(),
) {
  arguments = server_arguments(quota_mib)
  paths = data.map(((name, _)) => "data/{name}")
  scenarios.run(
    server_program.main,
    settings: roster + arguments.map(word => word[..]),
    files: List.filled_by(data.size, i => (paths[i][..], data[i].1)),
    other_programs: name => match (name, tunnel) {
      ("tunnel", some(line)) => line.run()
      else => client_program.main()
    },
    () => {
      if tunnel is not none { host("tunnel").start_service("", program: "tunnel") }
      scene()
    },
  )
}

// Red has a folder, app, with eight small files in its src.
pub fn with_project(scene: fn()) {
  with_server(() => {
    write_project()
    scene()
  })
}

pub fn with_stand_in(stand_in: StandIn, scene: fn()) {
  scenarios.run(() => stand_in.run(), other_programs: _ => client_program.main(), scene)
}

pub fn restart_server(quota_mib: Int) { scenarios.start(server_arguments(quota_mib)) }

pub fn client(name: Str, command: Str) -> CommandResult {
  arguments = "TOKEN={name}-0123456789abcdef --server server:8090 {command}"
  host(name).run_command(arguments, program: "client")
}

// Runs red's `send`, and makes a change once the folder is listed and before any parcel is read.
pub fn send_and_change(command: Str, change: concurrent fn()) -> CommandResult {
  main_host().pause(2s)  // The client lists its folder while the server is paused.
  (sent, _) = tasks.all(
    () => client("red", command),
    () => {
      wait(1s)
      change()
    },
  )

  sent
}

pub fn fetch_only(folder: Str, number: Int = 1) -> CommandResult {
  client("ann", "fetch red/{number} --only {folder} --into in")
}

pub fn expect_incomplete(report: Str) {
  sent = client("red", "send app")
  expect sent.exit_code == 1 and sent.stdout == report
}

// Fetches one of a team's submissions, and compares it with a folder on the team's machine.
pub fn expect_fetched_as(number: Int, folder: Path, team: Str = "red") {
  expect client("ann", "fetch {team}/{number} --into inbox").exit_code == 0
  expect contents_on("ann", "inbox/{team}-{number}") == contents_on(team, folder)
}

pub fn expect_fetch_to_name(number: Int, path: Str) {
  fetched = client("ann", "fetch red/{number} --into inbox")
  expect fetched.exit_code == 3
  expect fetched.stderr.starts_with("client: {path} is damaged or missing on the server. ")
  expect fetched.stderr.contains("team can repair it")
}
