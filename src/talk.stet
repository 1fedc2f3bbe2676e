// Handles one visitor's connection.
import net
import server/listener
import ./grid { height, width }
import ./look
import ./protocol
import ./report
import ./state
import ./stroke { Stroke }

const max_line_size = 1_024

pub const options: listener.Options = listener.Options {
  idle_timeout: 6h,  // Visitors watch paint dry here.
  request_read_timeout: 5m,
  shutdown_timeout: 4s,

  // Otherwise a newcomer would wait behind everyone who has connected to ask for a replay.
  queues_new_callers: false,
}

const welcome: Text = """
  Welcome to the Red Cabbage Mural, a sheet of {width} by {height} squares that everyone shares.
  Type look or color to see it, or help to learn how to paint.
  """

pub fn handle_connection(edit connection: listener.Connection) {
  // No line is painted twice.
  claim before state.paint(_) {
    state.paint.calls.size < listener.Connection.read_line.calls.size
  }

  // What's done is what the latest line asks for, so a mistake can't repeat an earlier stroke.
  claim before protocol.parse(typed) { last listener.Connection.read_line returned typed }
  claim before answer(asked, _) {
    last protocol.parse returned asked and after answer(_, _) returned _ { protocol.parse called }
  }

  claim before state.paint(stroke) {
    last protocol.parse returned asked and asked == :paint(stroke)
  }

  reply(edit connection, welcome)
  loop {
    invariant state.paint.calls.size <= listener.Connection.read_line.calls.size

    connection.mark_idle()  // A shutdown doesn't wait for a visitor who is between commands.
    line = connection.read_line(max_line_size) catch :too_long {
      connection.skip_line()
      reply(edit connection, "Sorry: a line can have at most {max_line_size} bytes.")
      continue
    }

    if line.trim().is_empty() { continue }
    request = protocol.parse(line) catch mistake {
      reply(edit connection, "Sorry: {mistake.advice()}")
      continue
    }

    // Replies that were held back mustn't wait in line with this one.
    if request is :look_back(_, _) { connection.flush() }
    text = answer(request, edit connection)
    reply(edit connection, text)
    if request is :quit { return }
  }
}

// An empty line ends each reply, and no reply has one inside it.
fn reply(edit connection: listener.Connection, text: Str) { connection.send("{text}\n\n") }

fn answer(request: protocol.Request, edit connection: listener.Connection) -> Text {
  proved require if request is :paint(stroke) { stroke.is_well_formed() }

  {
    match request {
      :paint(stroke) => paint(stroke)
      :look(sight) => look.now(sight)
      :look_back(sight, asked) => look.back(sight, asked, edit connection)
      :time => {
        mural = state.current()
        "It's minute {mural.minute}. You can look back to minute {mural.past.earliest}."
      }
      :history => report.of_history(state.saved_history())
      :help => protocol.help
      :quit => "Goodbye."
    }
  } catch state.InDoubt {} {
    "Sorry: a stroke is in doubt, so that can't be shown yet."
  }
}

fn paint(stroke: Stroke) -> Text {
  proved require stroke.is_well_formed()

  // **Confirming.** A stroke is tried once, since a failed save may still have reached the disk.
  // It's confirmed only after it's saved, with the effect that came back.
  claim state.paint.calls.size <= 1
  claim before state.paint(sent) { sent == stroke }
  claim before report.of_stroke(effect) { state.paint returned effect }

  effect = state.paint(stroke) catch e {
    Log.line("can't save a stroke: {e}")
    if e.had_no_effect() {
      return "Sorry: that couldn't be saved, so nothing was painted."
    }

    return "Sorry: that may not have been saved. "
      + "Wait until history answers, then look before you paint it again."
  }

  report.of_stroke(effect)
}

pub fn send_goodbye(socket: net.Conn, reason: listener.EndReason) {
  match reason {
    :full => _ = Net.write(socket, "Sorry: the room is full. Come back later.\n\n")
    :idle => _ = Net.write(socket, "You've been quiet for a long time. Goodbye.\n\n")
    :draining => _ = Net.write(socket, "The mural is closing for now. Goodbye.\n\n")
    :too_long | :stopped(_) | :closed | :aborted => {}
  }
}
