// A server that gives set replies, for tests of what the real one would never do.
import server/listener

// `replies` goes by a line's first word, and any other line gets none. From the word
// `falls_silent_at` on, it takes all that it's sent and says nothing.
pub data StandIn { replies: Map<Text, Text>, falls_silent_at: Text? = none }

pub fn StandIn.run(self) -> u8 {
  _ = listener.serve(
    "0.0.0.0",
    8090,
    listener.Options { idle_timeout: forever },
    _ => {},
    connection => loop {
      word = copy connection.read_line(100).utf8_lossy().cut(' ').0
      if word == @falls_silent_at {
        loop { _ = connection.read_some(100) }
      }

      if @replies.get(word) is some(reply) { connection.send(reply) }
    },
    (_, _) => {},
  )

  0
}
