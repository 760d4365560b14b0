// Hands one message to the mail relay, over a connection of its own, and says what became of it.
import error
import net
import settings
import smtp
import tasks
import tls { Tls }
import ./address { Address }
import ./outcome { Fault, Outcome, describe_answer }

const reply_timeout = 1m
const quit_timeout = 5s
const refusal_timeout = 5s

// By now the relay has the message, so giving up early risks a second copy (RFC 5321, 4.5.3.2.6).
const confirmation_timeout = 10m

// `starttls` upgrades a plain connection before anything is sent, and `tls` begins with TLS.
pub type Security = starttls | tls | plain

pub data Login { user: Text, password: settings.Secret }

pub data Relay { peer: settings.Peer, security: Security, login: Login? = none }

// The connection couldn't be made or secured, or it broke or timed out.
type Breakdown { reason: Text, fault: Fault }

pub fn Relay.deliver(self, sender: Address, recipient: Address, message: Str) -> Outcome {
  // The client only gives the step `sent` if the relay accepted the whole message.
  claim (result is :sent) == smtp.Client.read returned :sent

  // It hands over this message, for this recipient alone, at most once.
  claim before smtp.Client.new(_, _, to, _) { to.size == 1 and to[0].as_str() == recipient.text() }
  claim before smtp.Client.write_data(_, chunk, _) { chunk == message.bytes }
  claim smtp.Client.end_data.calls.size <= 1

  // The operator sends again to whoever is called "not sent", so they mustn't have the message.
  claim if result is :not_sent(_, _) | :unusable(_, _) {
    not has_given_end() or smtp.Client.read returned :failed(:refused)
  }

  // A password never goes out unencrypted, and nor does a message unless that was asked for.
  claim before smtp.Client.sign_in(_, _, _, _) { Tls.connect returned :secured }
  claim before smtp.Client.write_data(_, _, _) {
    @security is :plain or Tls.connect returned :secured
  }

  var client = @new_client(sender, recipient)
  @converse(edit client, message) catch e {
    if tasks.is_canceled() {
      return Outcome.without_yes_or_no(client, "the run was interrupted", :final)
    }

    Outcome.without_yes_or_no(client, e.reason, e.fault)
  }
}

fn Relay.new_client(self, sender: Address, recipient: Address) -> smtp.Client {
  options = smtp.Options {
    start_tls: if @security is :starttls { :required } else { :never },
    implicit_tls: @security is :tls,
    sign_in: if @login is none { :never } else { :password },
  }

  from = sender.to_smtp()
  to = [recipient.to_smtp()]

  // The greeting needs a name for this machine, and not every mail domain is a valid host name.
  smtp.Client.new(sender.domain(), from, to, options)
    else smtp.Client.new("[127.0.0.1]", from, to, options)
    else panic("there's a recipient, and that's a valid name")
}

fn Relay.converse(self, edit client: smtp.Client, message: Str) -> Outcome {
  proved require is_next_step(:need_input, client)
  proved require @security is :tls or @is_safe_without_tls(client)

  // Once the relay has the message, only an error code shows that it won't deliver it.
  claim if succeeds and result is :not_sent(_, _) | :unusable(_, _) {
    not has_given_end() or client.code >= 400
  }

  connection = net.connect(@peer.host, @peer.port) catch e {
    fail Breakdown { reason: "{e}", fault: :passing }
  }

  if @security is :tls { @secure(connection) }
  var step = smtp.Step.need_input, out = List<u8>()
  var awaited = client.stage(), deadline = Clock.monotonic() + reply_timeout

  // A 421 that arrived with the answer before it, and that the client hasn't been given yet.
  var farewell = List<u8>()
  loop {
    invariant is_next_step(step, client)
    invariant (step is :sent) == smtp.Client.read returned :sent
    invariant if step is :failed(:refused) { smtp.Client.read returned :failed(:refused) }
    invariant Tls.connect returned :secured or @is_safe_without_tls(client)

    // Once the message is ended, the session never comes back to it.
    invariant smtp.Client.end_data.calls.size <= 1
    invariant not smtp.Client.end_data called
      or is_past_the_message(step, client)
      or step is :failed(:refused)
    invariant not has_given_end() or is_past_the_message(step, client)

    match step {
      :need_input => {
        // The time starts again for each answer, but not for each piece of one.
        if not out.is_empty() or client.stage() != awaited {
          awaited = client.stage()
          deadline = Clock.monotonic() + time_to_answer(awaited)
        }

        var reply = replace(edit farewell, [])
        if reply.is_empty() {
          reply = exchange(connection, edit out, deadline - Clock.monotonic())
            else return Outcome.without_yes_or_no(
              client,
              "the relay closed the connection",
              :passing,
            )
        } else {
          out.clear()  // The 421 stands for the answer to these commands.
        }

        farewell = reply.split_off(start_of_farewell(reply))
        step = read_reply(edit client, reply, edit out)
      }
      :send_body if not farewell.is_empty() => step = :need_input
      :send_body => step = send_body(connection, edit client, message)
      // A moment later, it would have cut off the handshake. It mustn't be read as if it came by
      // TLS.
      :start_tls if not farewell.is_empty() =>
        return :unusable(describe_answer(farewell.utf8_lossy().trim()), :passing)
      :start_tls => {
        @secure(connection)
        step = client.confirm_tls(edit out)
      }
      :sign_in => {
        login = @login else panic("the client only signs in if there's a login")
        step = client.sign_in(login.user, login.password.expose(), edit out)
      }
      :partly_sent => panic("there's only one recipient")
      :sent => {
        quit(connection, edit out)
        return :sent
      }
      :failed(failure) => {
        quit(connection, edit out)
        return Outcome.of_client_failure(client, failure)
      }
    }
  }
}

// The end is written by itself, because a write that fails doesn't say how much of it got through.
fn send_body(connection: net.Conn, edit client: smtp.Client, message: Str) -> smtp.Step {
  proved require is_next_step(:send_body, client)
  claim smtp.Client.end_data.calls.size <= 1
  claim smtp.Client.read never returned :sent
  claim if succeeds {
    is_next_step(result, client)
      and if has_given_end() {
        result is :need_input and client.stage() is :end_of_data
      } else {
        result is :failed(:refused) and smtp.Client.read returned :failed(:refused)
      }
  }

  claim if fails { not has_given_end() }

  var body = List<u8>(), end = List<u8>()
  if not client.write_data(message, edit body) { panic("the client asked for the body") }
  tasks.limit_waits(confirmation_timeout, () => connection.add(body)) catch e {
    return read_refusal(connection, edit client, "{e}")
  }

  unfinished = client
  step = client.end_data(edit end)
  write_end(connection, end) catch e {
    client = unfinished
    return read_refusal(connection, edit client, "{e}")
  }

  step
}

// Fails only if the relay can't have the end. Over TLS, bytes whose write timed out or was
// interrupted may still arrive.
fn write_end(connection: net.Conn, end: [u8]) {
  claim if fails { net.Conn.add failed error.Error { cause: :gone, .. } }

  connection.add(end) catch e {
    if e.cause is :gone { fail e }
  }
}

// A relay that stops reading a message may have said why. If it didn't, the connection just broke.
fn read_refusal(connection: net.Conn, edit client: smtp.Client, take reason: Text) -> smtp.Step {
  proved require is_next_step(:send_body, client)
  claim smtp.Client.read never returned :sent
  claim if succeeds {
    result is :failed(:refused)
      and smtp.Client.read returned :failed(:refused)
      and client.code >= 400
      and client.is_consistent()
  }

  var out = List<u8>(), step = smtp.Step.need_input
  deadline = Clock.monotonic() + refusal_timeout
  while step is :need_input {
    invariant client.is_consistent() and (client.is_in_body() or step is :failed(_))

    reply =
      (exchange(connection, edit out, deadline - Clock.monotonic()) catch _ { none }) else break
    step = client.read(reply, edit out)
  }

  if step is not :failed(:refused) or client.code < 400 {
    fail Breakdown { reason, fault: :passing }
  }

  step
}

// A relay that's shutting down may send 421 at any time (RFC 5321, 3.8), but the client takes
// whatever arrives behind a whole answer for garbage. Returns where a line after the first begins
// with 421, or with as much of that as has arrived, or else the end of `reply`.
fn start_of_farewell(reply: [u8]) -> Int {
  for at in 1..reply.size {
    if reply[at - 1] == '\n' and "421".bytes.starts_with(reply[at..].first_items(3)) { return at }
  }

  reply.size
}

// This is only here to claim what smtp doesn't say of `read`.
fn read_reply(edit client: smtp.Client, reply: [u8], edit out: List<u8>) -> smtp.Step {
  claim if result is :sign_in { client.is_signing_in() }

  spec was_past_message = not (old client).has_failed() and (old client).stage() is :end_of_data
  claim if was_past_message {
    result is :need_input | :sent | :partly_sent | :failed(:refused | :malformed)
  }

  claim if was_past_message and result is :need_input | :failed(_) {
    client.stage() is :end_of_data
  }

  client.read(reply, edit out)
}

fn time_to_answer(stage: smtp.Stage) -> Duration {
  if stage is :end_of_data { confirmation_timeout } else { reply_timeout }
}

fn Relay.secure(self, connection: net.Conn) {
  handshake = Tls.connect(connection, @peer.host, [], none, none)
  if handshake is :secured { return }

  // `peer` is how a hang-up shows, though it also covers a relay that doesn't speak TLS.
  is_passing = handshake is :timed_out | :malformed | :refused(:peer | :too_many)
  fail Breakdown {
    reason: "{tls.describe_connect(handshake)}",
    fault: if is_passing { :passing } else { :final },
  }
}

// Sends what's in `out`, and waits for the relay's next bytes.
fn exchange(connection: net.Conn, edit out: List<u8>, timeout: Duration) -> List<u8>? {
  tasks.limit_waits(timeout, () => {
    if not out.is_empty() { connection.add(out) }
    out.clear()
    connection.next()
  }) catch e {
    // In TLS 1.3, a relay only asks for our certificate by breaking off after the handshake.
    wants_certificate = Tls.ending(connection) is :needs_client_certificate
    fail Breakdown { reason: "{e}", fault: if wants_certificate { :final } else { :passing } }
  }
}

// The client has put QUIT in `out` if the session allows it. The outcome is already settled, so a
// failure here doesn't matter.
fn quit(connection: net.Conn, edit out: List<u8>) {
  if not out.is_empty() {
    _ = exchange(connection, edit out, quit_timeout) catch _ { none }
  }
}

// The message was ended, and the connection didn't turn that end away.
spec fn has_given_end() -> Bool { smtp.Client.end_data called and not write_end failed _ }

// The client is in the state that `step` is meant for.
spec fn is_next_step(step: smtp.Step, client: smtp.Client) -> Bool {
  client.is_consistent() and match step {
    :need_input => not client.is_finished()
    :start_tls => client.is_waiting_for_tls_handshake()
    :sign_in => client.is_signing_in()
    :send_body => client.is_in_body()
    :sent | :partly_sent | :failed(_) => true
  }
}

// All that's left of the session is the relay's answer to the message.
spec fn is_past_the_message(step: smtp.Step, client: smtp.Client) -> Bool {
  step is :sent | :partly_sent
    or (step is :need_input | :failed(:refused | :malformed) and client.stage() is :end_of_data)
}

// The client won't give the password yet, nor the message unless the operator chose plain text.
spec fn Relay.is_safe_without_tls(self, client: smtp.Client) -> Bool {
  not client.can_sign_in() and (@security is :plain or client.is_waiting_for_tls())
}
