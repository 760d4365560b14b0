// Hands one message to the mail relay, over a connection of its own, and says what became of it.
import settings
import smtp
import tasks
import tls { Tls }
import ./address { Address }
import ./link { Breakdown, Link, refusal_timeout }
import ./outcome { Outcome, describe_answer }

// `starttls` upgrades a plain connection before anything is sent, and `tls` begins with TLS.
pub type Security = starttls | tls | plain

pub data Login { user: Text, password: settings.Secret }

pub data Relay { peer: settings.Peer, security: Security, login: Login? = none }

// The relay itself ended the session. Unlike a Breakdown, that can't be due to an interruption.
type Shutdown { reason: Text }

pub fn Relay.deliver(self, sender: Address, recipient: Address, message: Str) -> Outcome {
  // The client only gives the step `sent` if the relay accepted the whole message.
  claim (result is :sent) == smtp.Client.read returned :sent

  // It hands over this message, for this recipient alone, at most once.
  claim before smtp.Client.new(_, _, to, _) { to.size == 1 and to[0].as_str() == recipient.text() }
  claim before smtp.Client.write_data(_, chunk, _) { chunk == message.bytes }
  claim smtp.Client.end_data.calls.size <= 1

  // The operator sends again to whoever is called "not sent", so they mustn't have the message.
  claim if result is :not_sent(_, _) | :unusable(_, _) {
    not has_given_end() or smtp.Client.read returned :failed(:refused)
  }

  // A password never goes out unencrypted, and nor does a message unless that was asked for.
  claim before smtp.Client.sign_in(_, _, _, _) { Tls.connect returned :secured }
  claim before smtp.Client.write_data(_, _, _) {
    @security is :plain or Tls.connect returned :secured
  }

  var client = @new_client(sender, recipient)
  @converse(edit client, message) catch e {
    match e {
      Shutdown(shutdown) => Outcome.without_yes_or_no(client, shutdown.reason, :passing)
      Breakdown(_) if tasks.is_canceled() =>
        Outcome.without_yes_or_no(client, "the run was interrupted", :final)
      Breakdown(breakdown) => Outcome.without_yes_or_no(client, breakdown.reason, breakdown.fault)
    }
  }
}

fn Relay.new_client(self, sender: Address, recipient: Address) -> smtp.Client {
  options = smtp.Options {
    start_tls: if @security is :starttls { :required } else { :never },
    implicit_tls: @security is :tls,
    sign_in: if @login is none { :never } else { :password },
  }

  from = sender.to_smtp()
  to = [recipient.to_smtp()]

  // The greeting needs a name for this machine, and not every mail domain is a valid host name.
  smtp.Client.new(sender.domain(), from, to, options)
    else smtp.Client.new("[127.0.0.1]", from, to, options)
    else panic("there's a recipient, and that's a valid name")
}

fn Relay.converse(self, edit client: smtp.Client, message: Str) -> Outcome {
  proved require is_next_step(:need_input, client)
  proved require @security is :tls or @is_safe_without_tls(client)

  // Once the relay has the message, only an error code shows that it won't deliver it.
  claim if succeeds and result is :not_sent(_, _) | :unusable(_, _) {
    not has_given_end() or client.code >= 400
  }

  var link = Link.open(@peer)
  if @security is :tls { link.secure(@peer) }
  var step = smtp.Step.need_input
  loop {
    invariant is_next_step(step, client)
    invariant (step is :sent) == smtp.Client.read returned :sent
    invariant if step is :failed(:refused) { smtp.Client.read returned :failed(:refused) }
    invariant Tls.connect returned :secured or @is_safe_without_tls(client)

    // Once the message is ended, the session never comes back to it.
    invariant smtp.Client.end_data.calls.size <= 1
    invariant not smtp.Client.end_data called
      or is_past_the_message(step, client)
      or step is :failed(:refused)
    invariant not has_given_end() or is_past_the_message(step, client)

    match step {
      :need_input => step = hear_relay(edit link, edit client)
      :start_tls => {
        link.secure(@peer)
        step = client.confirm_tls(edit link.commands)
      }
      :sign_in => {
        login = @login else panic("the client only signs in if there's a login")
        step = client.sign_in(login.user, login.password.expose(), edit link.commands)
      }
      :send_body => step = send_body(edit link, edit client, message)
      :partly_sent => panic("there's only one recipient")
      :sent => {
        link.quit()
        return :sent
      }
      :failed(failure) => {
        link.quit()
        return Outcome.of_client_failure(client, failure)
      }
    }
  }
}

// Gives the client the relay's next bytes, and returns the step to take.
fn hear_relay(edit link: Link, edit client: smtp.Client) -> smtp.Step {
  reply = link.next_reply(client.stage())
    else fail Shutdown { reason: "the relay closed the connection" }
  step = read_reply(edit client, reply, edit link.commands)
  if link.early_421.is_empty() { return step }

  // The next reply will be that 421, but these two steps would go ahead without reading it.
  match step {
    // The client can take a refusal during the body. Reading this one first means that a relay
    // that's shutting down never gets the message, so the report can be tried again.
    :send_body => :need_input
    // A moment later, it would have cut off the handshake. It mustn't be read as if it came by TLS.
    :start_tls => fail Shutdown { reason: describe_answer(link.early_421.utf8_lossy().trim()) }
    else => step
  }
}

// The end is written by itself, because a write that fails doesn't say how much of it got through.
fn send_body(edit link: Link, edit client: smtp.Client, message: Str) -> smtp.Step {
  proved require is_next_step(:send_body, client)
  claim smtp.Client.end_data.calls.size <= 1
  claim smtp.Client.read never returned :sent
  claim if succeeds {
    is_next_step(result, client)
      and if has_given_end() {
        result is :need_input and client.stage() is :end_of_data
      } else {
        result is :failed(:refused) and smtp.Client.read returned :failed(:refused)
      }
  }

  claim if fails { not has_given_end() }

  var body = List<u8>(), end = List<u8>()
  if not client.write_data(message, edit body) { panic("the client asked for the body") }
  link.write_body(body) catch e { return read_refusal(edit link, edit client, "{e}") }

  // After `end_data`, the client would believe a 250, and a break would leave the message in doubt.
  // Neither is right if the end never went out, so then the client is put back as it was.
  unfinished = client
  step = client.end_data(edit end)
  link.write_end(end) catch e {
    client = unfinished
    return read_refusal(edit link, edit client, "{e}")
  }

  step
}

// A relay that stops reading a message may have said why. If it didn't, the connection just broke.
fn read_refusal(edit link: Link, edit client: smtp.Client, take reason: Text) -> smtp.Step {
  proved require is_next_step(:send_body, client)
  claim smtp.Client.read never returned :sent
  claim if succeeds {
    result is :failed(:refused)
      and smtp.Client.read returned :failed(:refused)
      and client.code >= 400
      and client.is_consistent()
  }

  // The relay would take any command for more of the message, so none is sent.
  var unsent = List<u8>(), step = smtp.Step.need_input
  deadline = Clock.monotonic() + refusal_timeout
  while step is :need_input {
    invariant client.is_consistent() and (client.is_in_body() or step is :failed(_))

    reply = link.last_words(deadline) else break
    step = client.read(reply, edit unsent)
  }

  if step is not :failed(:refused) or client.code < 400 {
    fail Breakdown { reason, fault: :passing }
  }

  step
}

// This is only here to claim what smtp doesn't say of `read`.
fn read_reply(edit client: smtp.Client, reply: [u8], edit out: List<u8>) -> smtp.Step {
  claim if result is :sign_in { client.is_signing_in() }

  spec was_past_message = not (old client).has_failed() and (old client).stage() is :end_of_data
  claim if was_past_message {
    result is :need_input | :sent | :partly_sent | :failed(:refused | :malformed)
  }

  claim if was_past_message and result is :need_input | :failed(_) {
    client.stage() is :end_of_data
  }

  client.read(reply, edit out)
}

// The message was ended, and the connection didn't turn that end away.
spec fn has_given_end() -> Bool { smtp.Client.end_data called and not Link.write_end failed _ }

// The client is in the state that `step` is meant for.
spec fn is_next_step(step: smtp.Step, client: smtp.Client) -> Bool {
  client.is_consistent() and match step {
    :need_input => not client.is_finished()
    :start_tls => client.is_waiting_for_tls_handshake()
    :sign_in => client.is_signing_in()
    :send_body => client.is_in_body()
    :sent | :partly_sent | :failed(_) => true
  }
}

// All that's left of the session is the relay's answer to the message.
spec fn is_past_the_message(step: smtp.Step, client: smtp.Client) -> Bool {
  step is :sent | :partly_sent
    or (step is :need_input | :failed(:refused | :malformed) and client.stage() is :end_of_data)
}

// The client won't give the password yet, nor the message unless the operator chose plain text.
spec fn Relay.is_safe_without_tls(self, client: smtp.Client) -> Bool {
  not client.can_sign_in() and (@security is :plain or client.is_waiting_for_tls())
}
