// A reply that has rows. They're gathered into batches, since each send is a system call.
import server/listener { Connection }

const batch_size = 64 << 10

pub type Reply { unsent: List<u8> }

pub fn Reply.new(head: Str) -> Reply { Reply { unsent: "{head}\n".into_bytes() } }

// `bytes` come right after the row's line.
pub fn Reply.add_row(edit self, edit connection: Connection, line: Str, bytes: [u8] = []) {
  @unsent.extend(line)
  @unsent.push('\n')
  @unsent.extend(bytes)
  if @unsent.size < batch_size { return }
  connection.send(@unsent)
  @unsent.clear()
}

pub fn Reply.end(take self, edit connection: Connection) {
  connection.send(concat([@unsent, "END\n"]))
}
