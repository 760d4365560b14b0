import fake_net
import test_peers
import ./helpers { address_of }
import ./outcome { Fault }
import ./scripted_relay { Quirk, Reaction, ScriptedRelay, local_relay }

with fake_net

fn deliver_to_ann(relay: Relay, message: Str = "Subject: hi\r\n\r\n.\r\nbye\r\n") -> Outcome {
  relay.deliver(address_of("desk@tv.example"), address_of("ann@tv.example"), message)
}

fn outcome_with(at: Str, reaction: Reaction) -> Outcome {
  var server = ScriptedRelay { quirks: [Quirk { at, reaction }] }
  server.serve(() => deliver_to_ann(local_relay()))
}

test "a message is delivered whole, even with a line that's only a dot" {
  var server = ScriptedRelay {}
  expect server.serve(() => deliver_to_ann(local_relay())) == :sent
  expect server.commands == [
    "EHLO tv.example",
    "MAIL FROM:<desk@tv.example>",
    "RCPT TO:<ann@tv.example>",
    "DATA",
    "QUIT",
  ]
  expect server.received.map(message => message.text) == ["Subject: hi\r\n\r\n..\r\nbye"]
}

test "a refusal is passed on in the relay's words" {
  (answer, fault) = each(
    ("550 no such user", Fault.final),
    ("451 try later", Fault.passing),
    ("421 closing", Fault.passing),
  )
  expect outcome_with(each("MAIL", "RCPT", "DATA", "."), :answer(answer))
    == :not_sent("the relay answered {answer}", fault)
}

test "whatever its code, the refusal of a producer or a message leaves the relay usable" {
  at = each("RCPT", ".")
  for code in 400..600 {
    expect outcome_with(at, :answer("{code} no"))
      == :not_sent("the relay answered {code} no", if code < 500 { :passing } else { :final })
  }
}

fn offer_of_pipelining() -> Quirk {
  Quirk { at: "EHLO", reaction: :answer("250-hello\r\n250 PIPELINING") }
}

test "a relay that wants a sign-in, and then hangs up, is still heard" {
  var server = ScriptedRelay {
    quirks: [
      offer_of_pipelining(),
      Quirk { at: "MAIL", reaction: :answer("530 sign in first") },
      Quirk { at: "RCPT", reaction: :stall },
      Quirk { at: "DATA", reaction: :hang_up },
    ],
  }

  expect server.serve(() => deliver_to_ann(local_relay()))
    == :not_sent("the relay answered 530 sign in first", :final)
}

test "the reason is the relay's first refusal, whatever it does with the commands sent with it" {
  (answer, fault) = each(("550 no", Fault.final), ("451 later", Fault.passing))
  is_sender_refused = each(false, true)
  var server = ScriptedRelay {
    quirks: [
      offer_of_pipelining(),
      Quirk { at: if is_sender_refused { "MAIL" } else { "RCPT" }, reaction: :answer(answer) },
      Quirk { at: "RCPT", reaction: each(:answer("503 no sender"), :stall) },
      Quirk { at: "DATA", reaction: each(:answer("554 no recipients"), :hang_up, :stall) },
    ],
  }

  expect server.serve(() => deliver_to_ann(local_relay()))
    == :not_sent("the relay answered {answer}", fault)
}

test "a refused producer's reason outlasts a garbled answer after it" {
  (answer, fault) = each(("550 no", Fault.final), ("451 later", Fault.passing))
  var server = ScriptedRelay {
    quirks: [
      offer_of_pipelining(),
      Quirk { at: "RCPT", reaction: :answer(answer) },
      Quirk { at: "DATA", reaction: :answer("what?") },
    ],
  }

  expect server.serve(() => deliver_to_ann(local_relay()))
    == :not_sent("the relay answered {answer}", fault)
}

test "a 5xx is final, whatever follows it among the commands that were sent with it" {
  var server = ScriptedRelay {
    quirks: [
      offer_of_pipelining(),
      Quirk { at: each("MAIL", "RCPT"), reaction: :answer("550 no") },
      Quirk {
        at: "RCPT",
        reaction: each(:answer("421 closing"), :answer("451 later"), :answer("250 ok"), :stall),
      },
      Quirk {
        at: "DATA",
        reaction: each(
          :answer("421 closing"),
          :answer("451 later"),
          :answer("354 go"),
          :hang_up,
          :reset,
        ),
      },
    ],
  }

  expect server.serve(() => deliver_to_ann(local_relay())) is :not_sent(_, :final)
}

test "a 5xx to EHLO is final, unless the relay goes on to answer HELO" {
  (reaction, outcome) = each(
    (Reaction.hang_up, Outcome.unusable("the relay closed the connection", :final)),
    (Reaction.answer("421 busy"), Outcome.unusable("the relay answered 421 busy", :passing)),
    (Reaction.answer("250 hello"), Outcome.not_sent("the relay closed the connection", :passing)),
  )
  var server = ScriptedRelay {
    quirks: [
      Quirk { at: "EHLO", reaction: :answer("502 no") },
      Quirk { at: "HELO", reaction },
      Quirk { at: "MAIL", reaction: :hang_up },
    ],
  }

  expect server.serve(() => deliver_to_ann(local_relay())) == outcome
}

test "a sender whose domain isn't a host name can still greet the relay" {
  sender = address_of("desk@tv_desk.example")
  var server = ScriptedRelay {}
  expect server.serve(() => local_relay().deliver(sender, sender, "hi\r\n")) == :sent
  expect server.commands[0] == "EHLO [127.0.0.1]"
}

fn each_breakdown() -> Reaction { each(:hang_up, :reset, :stall, :answer("what?")) }

test "a relay that breaks down before the envelope is unusable" {
  breakdown = each_breakdown()
  expect outcome_with(each("greeting", "EHLO"), breakdown) is :unusable(_, fault)
    and (fault is :final) == (breakdown is :answer(_))
}

test "a relay that breaks down before the message hasn't sent it" {
  breakdown = each_breakdown()
  expect outcome_with(each("MAIL", "RCPT", "DATA"), breakdown) is :not_sent(_, fault)
    and (fault is :final) == (breakdown is :answer(_))
}

test "a relay that breaks down after the message may have sent it" {
  expect outcome_with(".", each_breakdown()) is :unconfirmed(_)
}

fn each_slowness(time: Duration) -> Reaction { each(:delay(time), :trickle(time)) }

test "the relay has a minute to answer each command" {
  at = each("greeting", "EHLO", "MAIL", "RCPT", "DATA")
  expect outcome_with(at, each_slowness(59s)) == :sent
  expect outcome_with(at, each_slowness(61s)) is :unusable(_, :passing) | :not_sent(_, :passing)
}

test "the relay has ten minutes to confirm a message" {
  expect outcome_with(".", each_slowness(599s)) == :sent
  expect outcome_with(".", each_slowness(601s)) is :unconfirmed(_)
}

test "each answer has its own time, however long the earlier ones took" {
  var server = ScriptedRelay {
    quirks: ["greeting", "EHLO", "MAIL", "RCPT", "DATA"].map(at => Quirk {
      at,
      reaction: :delay(59s),
    }),
  }

  server.quirks.push(Quirk { at: ".", reaction: :delay(599s) })
  expect server.serve(() => deliver_to_ann(local_relay())) == :sent
}

test "commands that are sent together have a minute each" {
  var server = ScriptedRelay {
    quirks: [
      offer_of_pipelining(),
      Quirk { at: "MAIL", reaction: :delay(59s) },
      Quirk { at: "RCPT", reaction: :delay(118s) },
      Quirk { at: "DATA", reaction: :delay(177s) },
    ],
  }

  expect server.serve(() => deliver_to_ann(local_relay())) == :sent
}

test "an odd answer to the message is neither a yes nor a no" {
  expect outcome_with(".", :answer("299 perhaps")) == :unconfirmed("the relay answered 299 perhaps")
}

test "a message that was accepted is sent, whatever happens next" {
  expect outcome_with("QUIT", each_breakdown()) == :sent
}

test "a relay that doesn't say goodbye holds up the next report for only a few seconds" {
  var server = ScriptedRelay { quirks: [Quirk { at: "QUIT", reaction: :stall }] }
  elapsed = server.serve(() => {
    start = Clock.monotonic()
    _ = deliver_to_ann(local_relay())
    Clock.monotonic() - start
  })

  expect elapsed < 6s
}

test "a relay that turns us away, or isn't there, is unusable" {
  expect outcome_with("greeting", :answer("554 go away"))
    == :unusable("the relay answered 554 go away", :final)
  expect outcome_with(each("greeting", "EHLO"), :answer("421 busy"))
    == :unusable("the relay answered 421 busy", :passing)
  expect deliver_to_ann(local_relay()) == :unusable("connection refused", :passing)
}

fn relay_with_starttls() -> ScriptedRelay {
  ScriptedRelay { quirks: [Quirk { at: "EHLO", reaction: :answer("250-hello\r\n250 STARTTLS") }] }
}

test "STARTTLS comes before the envelope" {
  var server = relay_with_starttls()
  expect server.serve(() => deliver_to_ann(local_relay(:starttls))) == :sent
  expect server.commands[..3] == ["EHLO tv.example", "STARTTLS", "EHLO tv.example"]
  expect Tls.connect.calls.size == 1
}

test "a relay without STARTTLS isn't used in the clear" {
  var server = ScriptedRelay {}
  expect server.serve(() => deliver_to_ann(local_relay(:starttls)))
    == :unusable("the relay doesn't offer STARTTLS", :final)
  expect not server.commands.any(command => command.starts_with("MAIL"))
}

test "a relay whose certificate isn't trusted is told nothing" {
  var server = relay_with_starttls()
  security = each(Security.starttls, Security.tls)
  Tls.connect.answer_next(:refused(:untrusted(:wrong_host)))
  expect server.serve(() => deliver_to_ann(local_relay(security))) is :unusable(_, :final)
  expect not server.commands.any(command => command.starts_with("MAIL"))
}

test "a handshake that's cut off is a passing fault, and one that can't be agreed is final" {
  cases: List<(Tls.connect, Fault)> = [
    (:timed_out, :passing),
    (:malformed, :passing),
    (:refused(:peer), :passing),
    (:refused(:too_many), :passing),
    (:refused(:no_version), :final),
    (:refused(:local), :final),
    (:refused(:needs_client_certificate), :final),
  ]
  (handshake, expected) = each(cases)
  var server = relay_with_starttls()
  security = each(Security.starttls, Security.tls)
  Tls.connect.answer_next(handshake)
  expect server.serve(() => deliver_to_ann(local_relay(security))) is :unusable(_, fault)
    and fault == expected
}

test "a relay that breaks off for want of a client certificate is a final fault" {
  var server = ScriptedRelay { quirks: [Quirk { at: "EHLO", reaction: :reset }] }
  Tls.ending.answer_next(:needs_client_certificate)
  expect server.serve(() => deliver_to_ann(local_relay(:tls)))
    == :unusable("the connection was lost", :final)
}

fn outcome_of_sign_in(offer: Str, answer: Str) -> Outcome {
  var server = ScriptedRelay {
    quirks: [
      Quirk { at: "EHLO", reaction: :answer("250-hello\r\n250 {offer}") },
      Quirk { at: "AUTH PLAIN AGRlc2sAc2VzYW1l", reaction: :answer(answer) },
    ],
  }

  login = Login { user: "desk", password: settings.Secret.of("sesame") }
  server.serve(() => deliver_to_ann(Relay { ..local_relay(:tls), login }))
}

test "a message is sent only once the login is accepted, and a refusal doesn't show the password" {
  expect outcome_of_sign_in("AUTH PLAIN", "235 welcome") == :sent
  expect outcome_of_sign_in("AUTH PLAIN", "535 sesame is wrong")
    == :unusable("the relay answered 535 to the sign-in", :final)
  expect outcome_of_sign_in("AUTH PLAIN", "454 can't check sesame now")
    == :unusable("the relay answered 454 to the sign-in", :passing)
  expect outcome_of_sign_in("AUTH GSSAPI", "235 welcome")
    == :unusable("the relay doesn't offer to sign in by password", :final)
}

// What an outcome means for the rounds, whatever its reason.
type Meaning = sent | try_again | end_round_and_try_again | give_up | unknown

fn Outcome.meaning(self) -> Meaning {
  match self {
    :sent => :sent
    :not_sent(_, :passing) => :try_again
    :unusable(_, :passing) => :end_round_and_try_again
    :not_sent(_, :final) | :unusable(_, :final) => :give_up
    :unconfirmed(_) => :unknown
  }
}

// Each answer in a session, and what it means if a 421 comes next. `auth` is how the client signs
// in.
table Turn          | security: Security | auth: Str | at: Str    | answer: Str                | with_421: Meaning {
  greeting          | :plain             | ""        | "greeting" | "220 hi"                   | :end_round_and_try_again
  greeting_in_tls   | :tls               | ""        | "greeting" | "220 hi"                   | :end_round_and_try_again
  turned_away       | :plain             | ""        | "greeting" | "554 go away"              | :give_up
  hello             | :plain             | ""        | "EHLO"     | "250-hi\r\n250 PIPELINING" | :try_again
  hello_refused     | :plain             | ""        | "EHLO"     | "502 no"                   | :end_round_and_try_again
  offer_of_tls      | :starttls          | ""        | "EHLO"     | "250-hi\r\n250 STARTTLS"   | :end_round_and_try_again
  ready_for_tls     | :starttls          | ""        | "STARTTLS" | "220 ready"                | :end_round_and_try_again
  offer_of_auth     | :tls               | "PLAIN"   | "EHLO"     | "250-hi\r\n250 AUTH PLAIN" | :end_round_and_try_again
  asks_for_user     | :tls               | "LOGIN"   | "AUTH"     | "334 VXNlcm5hbWU6"         | :end_round_and_try_again
  signed_in         | :starttls          | "PLAIN"   | "AUTH"     | "235 welcome"              | :try_again
  wrong_password    | :starttls          | "PLAIN"   | "AUTH"     | "535 wrong"                | :give_up
  sender            | :plain             | ""        | "MAIL"     | "250 ok"                   | :try_again
  sender_refused    | :plain             | ""        | "MAIL"     | "550 no"                   | :give_up
  recipient         | :plain             | ""        | "RCPT"     | "250 ok"                   | :try_again
  recipient_refused | :plain             | ""        | "RCPT"     | "550 no"                   | :give_up
  go_ahead          | :plain             | ""        | "DATA"     | "354 go ahead"             | :try_again
  accepted          | :plain             | ""        | "."        | "250 queued"               | :sent
  message_refused   | :plain             | ""        | "."        | "554 spam"                 | :give_up
}

// The relay gives that turn's answer with `now`, writes `later` a moment later, and hangs up.
fn Turn.outcome(self, has_pipelining: Bool, now: Str, later: Str) -> Outcome {
  pipelining = if has_pipelining { "250-PIPELINING\r\n" } else { "" }
  offers = "250-hi\r\n{pipelining}250-AUTH {@auth}\r\n250 STARTTLS"
  var server = ScriptedRelay {
    quirks: [
      Quirk { at: @at, reaction: :shut_down("{@answer}\r\n{now}", later) },
      Quirk { at: "EHLO", reaction: :answer(offers) },
    ],
  }

  var via = local_relay(@security)
  if @auth != "" {
    via.login = Login { user: "desk", password: settings.Secret.of("sesame") }
  }

  server.serve(() => deliver_to_ann(via))
}

test "at any step, a 421 counts the same however much of it arrives with the answer before it" {
  turn = each(Turn.all)
  has_pipelining = each(false, true)
  farewell = each("421\r\n", "421 bye\r\n", "421-a\r\n421 b\r\n")
  for cut in 0..=farewell.size {
    expect turn.outcome(has_pipelining, farewell[..cut], farewell[cut..]).meaning() == turn.with_421
  }
}

test "any other answer that comes before it's asked for isn't believed" {
  turn = each(Turn.greeting, Turn.hello, Turn.ready_for_tls, Turn.signed_in, Turn.go_ahead)
  expect turn.outcome(false, each("250 ok\r\n", "250 ok\r\n421 bye\r\n"), "").meaning() == :give_up
}

// What the relay says before it stops reading a message, and the refusal that's in it.
table LastWords       | text: Str                    | refusal: Outcome? {
  nothing             | ""                           | none
  closing             | "421 bye\r\n"                | :not_sent("the relay answered 421 bye", :passing)
  no_room             | "452 no room\r\n"            | :not_sent("the relay answered 452 no room", :passing)
  too_big             | "552 too big\r\n"            | :not_sent("the relay answered 552 too big", :final)
  too_big_and_closing | "552 too big\r\n421 bye\r\n" | :not_sent("the relay answered 552 too big", :final)
  half_a_code         | "55"                         | none
  garbage             | "what?\r\n"                  | none
}

fn message_of_size(size: Int) -> Text {
  "{"x".repeat(98)}\r\n".repeat((size - 2) / 100) + "x".repeat((size - 2) % 100) + "\r\n"
}

fn outcome_of_cut_off(size: Int, words: Str, ending: test_peers.Action) -> Outcome {
  var server = ScriptedRelay {
    quirks: [Quirk { at: "DATA", reaction: :cut_off(500, words, ending) }],
  }

  server.serve(() => deliver_to_ann(local_relay(), message_of_size(size)))
}

// With `:wake`, the relay neither reads nor hangs up.
fn each_ending() -> test_peers.Action { each(:close, :reset, :wake) }

test "however a message is cut off, it's only in doubt if its end may have been written" {
  words = each(LastWords.all)
  ending = each_ending()

  // The relay reads 500 bytes, and the connection holds the rest. A message's end is three more.
  room = 500 + 65_536
  size = each(1000, room - 3, room - 2, room, room + 1, 300_000)
  outcome = outcome_of_cut_off(size, words.text, ending)

  // Over TLS, bytes whose write timed out may still arrive.
  is_in_doubt = size + 3 <= room or (size <= room and ending is :wake)

  // Unlike Linux, this network drops what's unread once a relay hangs up on a write.
  can_be_read = size + 3 <= room or ending is :wake
  if can_be_read and words.refusal is some(refusal) {
    expect outcome == refusal
  } else if is_in_doubt {
    expect outcome is :unconfirmed(_)
  } else {
    expect outcome is :not_sent(_, :passing)
  }
}

test "a message whose end was never written isn't sent, even if the relay says so" {
  expect outcome_of_cut_off(300_000, "250 queued\r\n", each_ending()) is :not_sent(_, :passing)
}

test "a run that's interrupted partway through a message hasn't sent it" {
  var server = ScriptedRelay { quirks: [Quirk { at: "DATA", reaction: :cut_off(500, "", :wake) }] }
  message = message_of_size(300_000)
  expect server.serve(() => tasks.limit_waits(10s, () => deliver_to_ann(local_relay(), message)))
    == :not_sent("the run was interrupted", :final)
}
