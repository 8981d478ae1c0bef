// How long the client waits for a slow line, and for a silent server.
import codec
import sha256
import server/scenarios { CommandResult, host }
import ./helpers/folders { mib, write_random }
import ./helpers/programs { client, expect_fetched_as, with_server, with_stand_in }
import ./helpers/server_disk { remove_every_pack }
import ./helpers/stand_in { StandIn }
import ./helpers/tunnel { Tunnel }

with scenarios

fn send_through_tunnel(options: Str = "") -> CommandResult {
  arguments = "TOKEN=red-0123456789abcdef --server tunnel:8090 send app {options}"
  host("red").run_command(arguments, program: "client")
}

test "a slow upload through a tunnel completes" {
  with_server(tunnel: Tunnel { rate: each(40_000, 60_000), buffer: 2 * mib }, () => {
    write_random("app/video", 30 * mib, 1)
    sent = send_through_tunnel()
    expect sent.exit_code == 0 and sent.stdout.starts_with("red/1 complete ")
    expect_fetched_as(1, "app")
  })
}

// The requests that have more than a line.
type Load = full_parcels | long_listing | full_repair

test "at 30 KB/s any request is waited for, however much of it a tunnel holds" {
  set_time_limit(120s)
  load = each(Load.all)
  with_server(tunnel: Tunnel { rate: 30_000, buffer: each(64 << 10, 2 * mib, 8 * mib) }, () => {
    match load {
      :full_parcels => write_random("app/video", 63 * (256 << 10), 1)
      :long_listing => for i in 0..1_200 {
        // Each % takes three bytes on the wire, so this is 4.6 MB.
        host("red").write_file("app/{"{"%".repeat(255)}/".repeat(5)}{i}", "")
      }
      :full_repair => {
        write_random("app/video", 15 * (256 << 10), 1)
        expect client("red", "send app").exit_code == 0
        remove_every_pack()
      }
    }

    sent = send_through_tunnel(if load is :full_repair { "--repair" } else { "" })
    expect sent.exit_code == 0 and sent.stdout.starts_with("red/1 complete ")
    expect client("ann", "fetch red/1 --into inbox").exit_code == 0
  })
}

test "a server that goes silent is given up on after the time that NOTES.md gives" {
  (last, limit) = each(("HELLO", 2m), ("SUBMIT", 12m), ("PLAN", 2m), ("PARCEL", 2m), ("PUT", 12m))
  replies: Map<Text, Text> = Map.of_pairs([
    ("HELLO", "OK team red\n"),
    ("SUBMIT", "OK red/1\n"),
    ("PLAN", "OK\n0-1 waiting\nEND\n"),
    ("PARCEL", "OK\nfile a 0 1 {codec.hex(sha256.sha256("a"))}\nEND\n"),
  ])

  with_stand_in(StandIn { replies, falls_silent_at: last }, () => {
    host("red").write_file("app/a", "a")
    start = Clock.monotonic()
    sent = client("red", "send app")
    expect sent.exit_code == 3 and sent.stderr.contains("idle for too long")
    expect limit <= Clock.monotonic() - start <= limit + 5s
  })
}
