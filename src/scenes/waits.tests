// Clients that WAIT, and the limit on them.
import tasks
import server/scenarios { checkpoint, close, send_sigterm, wait, write_bytes }
import ../main { begin_long_pass, given, life_for_two_passes, queue_crown, send, with_server }

with scenarios

test "a shutdown answers a client that's waiting" {
  with_server(() => {
    queue_crown()
    expect send("ann", "START") == "OK"
    since = checkpoint()
    (reply, _) = tasks.all(
      () => send("bo", "WAIT 3600"),
      () => {
        wait(100ms)
        send_sigterm()
      },
    )
    expect reply == "OK working"
    expect since.exit_codes() == [0]
  })
}

// Reads what has been sent to that connection since its last request.
fn hear(connection: Str) -> Text { write_bytes(connection, "", 100ms).bytes().utf8_lossy() }

test "when 256 clients are waiting, another is refused, and can still stop the mill" {
  with_server(() => {
    begin_long_pass(life_for_two_passes)
    early = tasks.map_index(256, i => write_bytes("waiter-{i}", "WAIT 3600\n", 100ms))
    expect early.all(reply => reply.bytes().is_empty())
    expect write_bytes("bo", "WAIT 5\n", 100ms).bytes().starts_with("ERR full ")
    expect send("bo", "WAIT 0") == "OK working"
    expect send("bo", "STOP") == "OK"
    expect tasks.map_index(256, i => hear("waiter-{i}")).all(reply => reply == "OK stopped\n")

    given(["JOB bar2 finish:c:ball:120000", "START"])
    expect send("bo", "WAIT 1") == "OK working"
  })
}

// Has 300 new clients send a WAIT at once. Returns the connections of those that weren't refused.
fn crowd_in(group: Str, seconds: Int) -> List<Text> {
  names = List.filled_by(300, i => "{group}-{i}")
  replies = tasks.map(names, name => write_bytes(name, "WAIT {seconds}\n", 100ms).bytes())
  var waiting = List<Text>()
  for at, reply in replies {
    if reply.is_empty() { waiting.push(names[at]) } else { expect reply.starts_with("ERR full ") }
  }

  waiting
}

type WaitEnding = time_up | hang_up_then_time_up | stop | hang_up_then_stop | out_of_work

test "just 256 WAITs get a place, and all give it up, however they end" {
  ending = each(WaitEnding.all)
  with_server(() => {
    begin_long_pass(life_for_two_passes)
    waiting = crowd_in("first", if ending is :time_up | :hang_up_then_time_up { 3 } else { 3600 })
    expect waiting.size == 256

    if ending is :hang_up_then_time_up | :hang_up_then_stop {
      for name in waiting { close(name) }
    }

    match ending {
      :time_up | :hang_up_then_time_up => wait(3s)
      :stop | :hang_up_then_stop => given(["STOP"])
      :out_of_work => {
        given(["DROP bar"])
        wait(1s)
      }
    }

    given(["JOB bar2 finish:c:ball:120000", "START"])
    expect crowd_in("second", 3600).size == 256
  })
}
