// A tunnel to the server, like ssh's, for the other tests to send through.
import net
import queue { Queue }
import tasks
import server/listener

// `rate` is the bytes that it passes on each second in all, and `buffer` how many it takes from
// each connection ahead of that.
pub data Tunnel { rate: Int, buffer: Size }

const chunk_size = 16 << 10

shared port Line = Timetable { book }

type Timetable { free_at: MonotonicTime }

// Returns how long it is until the line has carried this chunk, and all that came before it.
fn Timetable.book(edit self, now: MonotonicTime, length: Duration) -> Duration {
  @free_at = max(@free_at, now) + length
  @free_at - now
}

pub fn Tunnel.run(self) -> u8 {
  with Line = Timetable { free_at: Clock.monotonic() } {
    _ = listener.serve(
      "0.0.0.0",
      8090,
      listener.Options {},
      _ => {},
      connection => @relay(connection.socket),
      (_, _) => {},
    )
  }

  0
}

fn Tunnel.relay(self, client: net.ConnId) {
  server = net.connect("server", 8090) catch e { panic("{e}") }
  Queue<List<u8>>.new(@buffer / chunk_size).with_handle(buffered => {
    _ = tasks.all(
      () => {
        while read_chunk(client) is some(chunk) { _ = queue.put(buffered, chunk) }
        queue.close(buffered)
      },
      () => {
        while queue.pop(buffered) is :ok(chunk) {
          _ = tasks.sleep(Line.book(Clock.monotonic(), 1s * chunk.size / @rate))
          _ = Net.write(server, chunk)
        }

        Net.shutdown(server)
      },
      () => {
        while read_chunk(server.id()) is some(chunk) { _ = Net.write(client, chunk) }
        Net.shutdown(client)
      },
    )
  })
}

fn read_chunk(socket: net.ConnId) -> List<u8>? {
  var chunk = List<u8>()
  if Net.read(socket, edit chunk, chunk_size) is :ok(_) { chunk } else { none }
}
