import fake_net
import ./scripted_relay { Quirk, Reaction, ScriptedRelay, local_relay }

with fake_net

fn deliver_to_ann(relay: Relay) -> Outcome {
  sender = Address.read("desk@tv.example") else panic("that's an address")
  ann = Address.read("ann@tv.example") else panic("that's an address")
  relay.deliver(sender, ann, "Subject: hi\r\n\r\n.\r\nbye\r\n")
}

fn outcome_with(at: Str, reaction: Reaction) -> Outcome {
  var server = ScriptedRelay { quirks: [Quirk { at, reaction }] }
  server.serve(() => deliver_to_ann(local_relay()))
}

test "a message is delivered whole, even with a line that's only a dot" {
  var server = ScriptedRelay {}
  expect server.serve(() => deliver_to_ann(local_relay())) == :sent
  expect server.commands == [
    "EHLO tv.example",
    "MAIL FROM:<desk@tv.example>",
    "RCPT TO:<ann@tv.example>",
    "DATA",
    "QUIT",
  ]
  expect server.received.map(message => message.text) == ["Subject: hi\r\n\r\n..\r\nbye"]
}

test "a refusal is passed on in the relay's words" {
  answer = each("550 no such user", "451 try later", "421 closing")
  expect outcome_with(each("MAIL", "RCPT", "DATA", "."), :answer(answer))
    == :not_sent("the relay answered {answer}")
}

test "whatever its code, the refusal of a producer or a message leaves the relay usable" {
  at = each("RCPT", ".")
  for code in 400..600 {
    expect outcome_with(at, :answer("{code} no")) == :not_sent("the relay answered {code} no")
  }
}

fn offer_of_pipelining() -> Quirk {
  Quirk { at: "EHLO", reaction: :answer("250-hello\r\n250 PIPELINING") }
}

test "a relay that wants a sign-in, and then hangs up, is still heard" {
  var server = ScriptedRelay {
    quirks: [
      offer_of_pipelining(),
      Quirk { at: "MAIL", reaction: :answer("530 sign in first") },
      Quirk { at: "RCPT", reaction: :stall },
      Quirk { at: "DATA", reaction: :hang_up },
    ],
  }

  expect server.serve(() => deliver_to_ann(local_relay()))
    == :not_sent("the relay answered 530 sign in first")
}

test "the reason is the relay's first refusal, whatever it does with the commands sent with it" {
  answer = each("550 no", "451 later")
  is_sender_refused = each(false, true)
  var server = ScriptedRelay {
    quirks: [
      offer_of_pipelining(),
      Quirk { at: if is_sender_refused { "MAIL" } else { "RCPT" }, reaction: :answer(answer) },
      Quirk { at: "RCPT", reaction: each(:answer("503 no sender"), :stall) },
      Quirk { at: "DATA", reaction: each(:answer("554 no recipients"), :hang_up, :stall) },
    ],
  }

  expect server.serve(() => deliver_to_ann(local_relay()))
    == :not_sent("the relay answered {answer}")
}

test "a refused producer's reason outlasts a garbled answer after it" {
  var server = ScriptedRelay {
    quirks: [
      offer_of_pipelining(),
      Quirk { at: "RCPT", reaction: :answer("550 no") },
      Quirk { at: "DATA", reaction: :answer("what?") },
    ],
  }

  expect server.serve(() => deliver_to_ann(local_relay())) == :not_sent("the relay answered 550 no")
}

test "a sender whose domain isn't a host name can still greet the relay" {
  sender = Address.read("desk@tv_desk.example") else panic("that's an address")
  var server = ScriptedRelay {}
  expect server.serve(() => local_relay().deliver(sender, sender, "hi\r\n")) == :sent
  expect server.commands[0] == "EHLO [127.0.0.1]"
}

fn each_breakdown() -> Reaction { each(:hang_up, :reset, :stall, :answer("what?")) }

test "a relay that breaks down before the envelope is unusable" {
  expect outcome_with(each("greeting", "EHLO"), each_breakdown()) is :unusable(_)
}

test "a relay that breaks down before the message hasn't sent it" {
  expect outcome_with(each("MAIL", "RCPT", "DATA"), each_breakdown()) is :not_sent(_)
}

test "a relay that breaks down after the message may have sent it" {
  expect outcome_with(".", each_breakdown()) is :unconfirmed(_)
}

fn each_slowness(time: Duration) -> Reaction { each(:delay(time), :trickle(time)) }

test "the relay has a minute to answer each command" {
  at = each("greeting", "EHLO", "MAIL", "RCPT", "DATA")
  expect outcome_with(at, each_slowness(59s)) == :sent
  expect outcome_with(at, each_slowness(61s)) is :unusable(_) | :not_sent(_)
}

test "the relay has ten minutes to confirm a message" {
  expect outcome_with(".", each_slowness(599s)) == :sent
  expect outcome_with(".", each_slowness(601s)) is :unconfirmed(_)
}

test "each answer has its own time, however long the earlier ones took" {
  var server = ScriptedRelay {
    quirks: ["greeting", "EHLO", "MAIL", "RCPT", "DATA"].map(at => Quirk {
      at,
      reaction: :delay(59s),
    }),
  }

  server.quirks.push(Quirk { at: ".", reaction: :delay(599s) })
  expect server.serve(() => deliver_to_ann(local_relay())) == :sent
}

test "commands that are sent together have a minute each" {
  var server = ScriptedRelay {
    quirks: [
      offer_of_pipelining(),
      Quirk { at: "MAIL", reaction: :delay(59s) },
      Quirk { at: "RCPT", reaction: :delay(118s) },
      Quirk { at: "DATA", reaction: :delay(177s) },
    ],
  }

  expect server.serve(() => deliver_to_ann(local_relay())) == :sent
}

test "a wait whose time has already run out fails at once" {
  var server = ScriptedRelay { quirks: [Quirk { at: "greeting", reaction: :stall }] }
  server.serve(() => {
    peer = local_relay().peer
    connection = net.connect(peer.host, peer.port) catch _ { panic("the server is listening") }
    var out = List<u8>()
    start = Clock.monotonic()
    expect exchange(connection, edit out, each(0s, 0s - 1ms)) fails _
    expect Clock.monotonic() - start < 1s
  })
}

test "an odd answer to the message is neither a yes nor a no" {
  expect outcome_with(".", :answer("299 perhaps")) == :unconfirmed("the relay answered 299 perhaps")
}

test "a message that was accepted is sent, whatever happens next" {
  expect outcome_with("QUIT", each_breakdown()) == :sent
}

test "a relay that doesn't say goodbye holds up the next report for only a few seconds" {
  var server = ScriptedRelay { quirks: [Quirk { at: "QUIT", reaction: :stall }] }
  elapsed = server.serve(() => {
    start = Clock.monotonic()
    _ = deliver_to_ann(local_relay())
    Clock.monotonic() - start
  })

  expect elapsed < 6s
}

test "a relay that turns us away, or isn't there, is unusable" {
  expect outcome_with("greeting", :answer("554 go away"))
    == :unusable("the relay answered 554 go away")
  expect deliver_to_ann(local_relay()) == :unusable("connection refused")
}

fn relay_with_starttls() -> ScriptedRelay {
  ScriptedRelay { quirks: [Quirk { at: "EHLO", reaction: :answer("250-hello\r\n250 STARTTLS") }] }
}

test "STARTTLS comes before the envelope" {
  var server = relay_with_starttls()
  expect server.serve(() => deliver_to_ann(local_relay(:starttls))) == :sent
  expect server.commands[..3] == ["EHLO tv.example", "STARTTLS", "EHLO tv.example"]
  expect Tls.connect.calls.size == 1
}

test "a relay without STARTTLS isn't used in the clear" {
  var server = ScriptedRelay {}
  expect server.serve(() => deliver_to_ann(local_relay(:starttls)))
    == :unusable("the relay doesn't offer STARTTLS")
  expect not server.commands.any(command => command.starts_with("MAIL"))
}

test "a relay whose certificate isn't trusted is told nothing" {
  var server = relay_with_starttls()
  security = each(Security.starttls, Security.tls)
  Tls.connect.answer_next(:refused(:untrusted(:wrong_host)))
  expect server.serve(() => deliver_to_ann(local_relay(security))) is :unusable(_)
  expect not server.commands.any(command => command.starts_with("MAIL"))
}

fn outcome_of_sign_in(offer: Str, answer: Str) -> Outcome {
  var server = ScriptedRelay {
    quirks: [
      Quirk { at: "EHLO", reaction: :answer("250-hello\r\n250 {offer}") },
      Quirk { at: "AUTH PLAIN AGRlc2sAc2VzYW1l", reaction: :answer(answer) },
    ],
  }

  login = Login { user: "desk", password: settings.Secret.of("sesame") }
  server.serve(() => deliver_to_ann(Relay { ..local_relay(:tls), login }))
}

test "a message is sent only once the login is accepted, and a refusal doesn't show the password" {
  expect outcome_of_sign_in("AUTH PLAIN", "235 welcome") == :sent
  expect outcome_of_sign_in("AUTH PLAIN", "535 sesame is wrong")
    == :unusable("the relay answered 535 to the sign-in")
  expect outcome_of_sign_in("AUTH GSSAPI", "235 welcome")
    == :unusable("the relay doesn't offer to sign in by password")
}
