// Reading calls, and closing connections.
import server/scenarios { checkpoint, send_sigterm, write_bytes }
import ./server { send, with_server }

with scenarios

test "each reply has its call's tag, and a refusal leaves the connection open" {
  with_server(() => {
    expect send("ann", "a MODS all\r\n\r\nb mods")
      == "a ERR bad usage: MODS\nb OK revision=0 mods=0"
  })
}

test "a line that isn't a call closes the connection, and the lines after it aren't run" {
  with_server(() => {
    reply = write_bytes("stranger", "{each("MODS", "a EAT", "* MODS")}\nb MODS\n", 1s)
    expect reply.bytes() == "* BYE expected a tag and a command\n"
    expect reply.is_closed()
  })
}

test "a shutdown doesn't wait for an idle client" {
  with_server(() => {
    expect send("ann", "a MODS") == "a OK revision=0 mods=0"
    since = checkpoint()
    send_sigterm()
    expect since.exit_codes() == [0]
    expect checkpoint().at - since.at < 1000
  })
}
