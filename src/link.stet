// The connection to the relay: it carries the SMTP client's bytes, and keeps the time limits.
import error
import net
import settings
import smtp
import tasks
import tls { Tls }
import ./outcome { Fault }

const reply_timeout = 1m
const quit_timeout = 5s

// This is for the relay to say why it stopped reading a message.
pub const refusal_timeout = 5s

// This is for writing the whole body, which may be many megabytes.
const body_timeout = 10m

// By now the relay has the message, so giving up early risks a second copy (RFC 5321, 4.5.3.2.6).
const confirmation_timeout = 10m

// The connection couldn't be made or secured, or it broke or timed out.
pub data Breakdown { reason: Text, fault: Fault }

// The stage whose answer is awaited, and when its time runs out.
data Wait { stage: smtp.Stage, deadline: MonotonicTime }

pub type Link {
  pub commands: List<u8> = [],  // What the client has written, and the relay hasn't been sent yet.
  pub readonly early_421: List<u8> = [],  // What `next_reply` has held back.
  connection: net.Conn,
  wait: Wait? = none,
}

pub fn Link.open(peer: settings.Peer) -> Link {
  connection = net.connect(peer.host, peer.port) catch e {
    fail Breakdown { reason: "{e}", fault: :passing }
  }

  Link { connection }
}

pub fn Link.secure(self, peer: settings.Peer) {
  handshake = Tls.connect(@connection, peer.host, [], none, none)
  if handshake is :secured { return }

  // `peer` is how a hang-up shows, though it also covers a relay that doesn't speak TLS.
  is_passing = handshake is :timed_out | :malformed | :refused(:peer | :too_many)
  fail Breakdown {
    reason: "{tls.describe_connect(handshake)}",
    fault: if is_passing { :passing } else { :final },
  }
}

// Sends the commands, and returns the relay's next bytes, or none if it has hung up.
//
// A relay that's shutting down may send 421 at any time (RFC 5321, 3.8), but the client takes
// whatever arrives behind a whole answer for garbage. So such a 421 is held back until the next
// call, as if it had come a moment later.
pub fn Link.next_reply(edit self, stage: smtp.Stage) -> List<u8>? {
  deadline = @deadline_for(stage)
  var reply = replace(edit @early_421, [])
  if reply.is_empty() {
    reply = try @exchange(deadline - Clock.monotonic())
  } else {
    @commands.clear()  // The 421 stands for the answer to them.
  }

  @early_421 = reply.split_off(start_of_early_421(reply))
  reply
}

// The time starts again for each answer, but not for each piece of one.
fn Link.deadline_for(edit self, stage: smtp.Stage) -> MonotonicTime {
  if @wait is some(wait) and wait.stage == stage and @commands.is_empty() { return wait.deadline }
  timeout = if stage is :end_of_data { confirmation_timeout } else { reply_timeout }
  deadline = Clock.monotonic() + timeout
  @wait = Wait { stage, deadline }
  deadline
}

// Returns where a line after the first begins with 421, or with as much of that as has arrived, or
// else the end of `reply`.
fn start_of_early_421(reply: [u8]) -> Int {
  for at in 1..reply.size {
    if reply[at - 1] == '\n' and "421".bytes.starts_with(reply[at..].first_items(3)) { return at }
  }

  reply.size
}

pub fn Link.write_body(self, body: [u8]) {
  tasks.limit_waits(body_timeout, () => @connection.add(body))
}

// Fails only if the relay can't have the end. Over TLS, bytes whose write timed out or was
// interrupted may still arrive.
pub fn Link.write_end(self, end: [u8]) {
  claim if fails { net.Conn.add failed error.Error { cause: :gone, .. } }

  @connection.add(end) catch e {
    if e.cause is :gone { fail e }
  }
}

// Returns the relay's next bytes after a write has failed, or none if no more can be read in time.
pub fn Link.last_words(edit self, deadline: MonotonicTime) -> List<u8>? {
  @exchange(deadline - Clock.monotonic()) catch _ { none }
}

// The client has written QUIT if the session allows it. The outcome is already settled, so a
// failure here doesn't matter.
pub fn Link.quit(edit self) {
  if not @commands.is_empty() {
    _ = @exchange(quit_timeout) catch _ { none }
  }
}

// Sends the commands, and waits for the relay's next bytes.
fn Link.exchange(edit self, timeout: Duration) -> List<u8>? {
  tasks.limit_waits(timeout, () => {
    if not @commands.is_empty() { @connection.add(@commands) }
    @commands.clear()
    @connection.next()
  }) catch e {
    // In TLS 1.3, a relay only asks for our certificate by breaking off after the handshake.
    wants_certificate = Tls.ending(@connection) is :needs_client_certificate
    fail Breakdown { reason: "{e}", fault: if wants_certificate { :final } else { :passing } }
  }
}
