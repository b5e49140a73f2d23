// Handles one connection.
import net
import server/listener
import ./protocol { Call }
import ./queries
import ./refusal { Refusal }
import ./reply { Reply }
import ./state { database }
import ./uploads
import ./writes

pub const options: listener.Options = listener.Options {
  idle_timeout: 10m,
  request_read_timeout: 5m,
  shutdown_timeout: 5s,
  files_per_connection: 0,
  memory_per_connection: 1 << 20,
}

pub fn run(edit connection: listener.Connection) {
  loop {
    connection.mark_idle()  // A shutdown doesn't wait for a connection that is between requests.
    line = connection.read_line(protocol.max_line_size)
    if line.trim().is_empty() { continue }

    // The client may be speaking another protocol, so its later lines mustn't run as commands.
    call =
      protocol.parse_call(line) else return connection.send("* BYE expected a tag and a command\n")
    var reply = Reply(call.tag)
    _ = answer(edit connection, call, edit reply) catch Refusal(refusal) { reply.refuse(refusal) }
    connection.send(reply.text)
  }
}

fn answer(edit connection: listener.Connection, call: Call, edit reply: Reply) {
  request = call.request() catch refusal {
    if call.command is :upload { uploads.skip(edit connection) }
    fail refusal
  }

  match request {
    :upload(mod) => reply.ok(uploads.receive(edit connection, mod))
    :drop(mod) => reply.ok(writes.save(state => state.drop(mod)))
    :reorder(order, revision) => reply.ok(writes.save(state => state.reorder(order, revision)))
    :explain(record, order) => queries.explain(database.state(), record, order, edit reply)
    :show_order => reply.show_order(database.state())
    :list_mods => reply.list_mods(database.state())
  }
}

pub fn send_goodbye(socket: net.Conn, reason: listener.EndReason) {
  match reason {
    :full => _ = Net.write(socket, "* BYE the server is full\n")
    :idle => _ = Net.write(socket, "* BYE timed out\n")
    :draining => _ = Net.write(socket, "* BYE the server is shutting down\n")
    :too_long => _ = Net.write(socket, "* BYE the line is too long\n")
    :stopped(_) | :closed | :aborted => {}
  }
}
