// A mail server for tests, which accepts mail except where its script says otherwise.
import settings
import tasks
import test_peers { PeerEvent, Step, with_peers }
import ./relay { Relay, Security }

pub type Reaction =
  | answer(Text)
  | delay(Duration)  // Gives the usual answer, that much later.
  | trickle(Duration)  // The same, but the answer has two lines, and the first comes halfway.
  | shut_down(now: Text, later: Text)  // Writes these 50 ms apart, hears no more, and hangs up.
  // Gives the usual answer, reads only so many more bytes, writes `words`, and ends 0.2 s later.
  | cut_off(bytes: Int, words: Text, ending: test_peers.Action)
  | hang_up
  | reset
  | stall

// `at` is the start of a command, "greeting", or "." for the end of a message.
// With a `connection`, counted from 1, it only applies to that one.
pub data Quirk { at: Text, reaction: Reaction, connection: Int? = none }

fn Quirk.gives_usual_answer(self) -> Bool {
  @reaction is :delay(_) | :trickle(_) | :cut_off(_, _, _)
}

// What became of a report, and the operator's words for that.
pub table Fate | words: Str {
  sent         | "sent"
  not_sent     | "not sent"
  unconfirmed  | "may or may not have been sent"
}

// What the relay does with one connection, and what README.md and NOTES.md say should follow.
pub table Treatment | at: Str | reaction: Reaction | fate: Fate | stops_round: Bool
    | deserves_retry: Bool {
  accepts         | "QUIT"     | :answer("221 bye")     | :sent        | false | false
  drops_goodbye   | "QUIT"     | :hang_up               | :sent        | false | false
  is_busy         | "greeting" | :answer("421 busy")    | :not_sent    | true  | true
  is_silent       | "greeting" | :stall                 | :not_sent    | true  | true
  turns_away      | "greeting" | :answer("554 go away") | :not_sent    | true  | false
  drops_hello     | "EHLO"     | :hang_up               | :not_sent    | true  | true
  garbles_hello   | "EHLO"     | :answer("what?")       | :not_sent    | true  | false
  drops_sender    | "MAIL"     | :reset                 | :not_sent    | false | true
  drops_address   | "RCPT"     | :reset                 | :not_sent    | false | true
  defers_address  | "RCPT"     | :answer("450 later")   | :not_sent    | false | true
  refuses_address | "RCPT"     | :answer("550 no")      | :not_sent    | false | false
  stalls_at_data  | "DATA"     | :stall                 | :not_sent    | false | true
  defers_message  | "."        | :answer("451 later")   | :not_sent    | false | true
  refuses_message | "."        | :answer("554 spam")    | :not_sent    | false | false
  drops_message   | "."        | :hang_up               | :unconfirmed | false | false
  ignores_message | "."        | :stall                 | :unconfirmed | false | false
}

pub fn Treatment.reads_the_message(self) -> Bool { @at is "." | "QUIT" }

// With these, every producer gets a connection of their own.
pub fn each_treatment_of_a_producer() -> Treatment {
  each(Treatment.all.filter(treatment => not treatment.stops_round))
}

// The relay accepts the mail on any connection after these.
pub fn relay_with(treatments: [Treatment]) -> ScriptedRelay {
  var server = ScriptedRelay {}
  for index, treatment in treatments {
    quirk = Quirk { at: treatment.at, reaction: treatment.reaction, connection: index + 1 }
    server.quirks.push(quirk)
  }

  server
}

pub data Message { to: Text, text: Text, connection: Int }

pub data ScriptedRelay {
  quirks: List<Quirk> = [],
  connections: Int = 0,
  commands: List<Text> = [],
  received: List<Message> = [],  // Every whole message, whatever the answer to it was.
  recipient: Text = "",
  is_in_message: Bool = false,
  is_shutting_down: Bool = false,
}

pub fn local_relay(security: Security = :plain) -> Relay {
  Relay { peer: settings.parse_peer("127.0.0.1:25") else panic("that's an address"), security }
}

// Runs `program` with this server listening at `local_relay`.
pub fn ScriptedRelay.serve<R: Owned + Copy>(edit self, program: concurrent fn() -> R) -> R {
  servers = [test_peers.Server { port: 25 }]
  run = with_peers(
    2h,
    servers,
    [],
    (event, bytes) => @hear(event, edit bytes),
    () => {
      answer = program()
      _ = tasks.sleep(1m)  // This lets a slow server finish its script after the program gave up.
      answer
    },
  )

  expect run.unfinished_steps.is_empty()
  run.result else panic("the program didn't finish:\n{test_peers.format_traffic(run.traffic)}")
}

fn ScriptedRelay.hear(edit self, event: PeerEvent, edit bytes: List<u8>) -> List<Step> {
  if event.kind is :opened {
    @connections += 1
    @is_in_message = false
    @is_shutting_down = false
    return @react("greeting", "220 relay.example")
  }

  if @is_shutting_down { return [] }

  if @is_in_message {
    text = test_peers.read_until(edit bytes, "\r\n.\r\n") else return []
    @is_in_message = false
    @received.push(Message { to: @recipient, text: text.utf8_lossy(), connection: @connections })
    return @react(".", "250 queued")
  }

  line = test_peers.read_until(edit bytes, "\r\n") else return []
  command = line.utf8_lossy()
  @commands.push(command)
  if command.strip_prefix("RCPT TO:<") is some(rest) { @recipient = rest.trim_suffix(">") }
  if command == "DATA" {
    @is_in_message = @quirk_at("DATA")?.gives_usual_answer() else true
  }

  @react(command, usual_answer(command.cut(' ').0))
}

table usual_answer(verb: Str) -> Str {
  "EHLO" or "MAIL" or "RCPT" => "250 ok"
  "STARTTLS"                 => "220 ready"
  "DATA"                     => "354 go ahead"
  "QUIT"                     => "221 bye"
  else                       => "500 unknown command"
}

fn ScriptedRelay.quirk_at(self, at: Str) -> Quirk? {
  @quirks.first_where(quirk => {
    at.starts_with(quirk.at) and (quirk.connection is none or quirk.connection == @connections)
  })
}

fn ScriptedRelay.react(edit self, at: Str, usual: Str) -> List<Step> {
  quirk = @quirk_at(at) else return [test_peers.send(0, "{usual}\r\n")]
  match quirk.reaction {
    :answer(text) => [test_peers.send(0, "{text}\r\n")]
    :delay(time) => [test_peers.send(time.ms(), "{usual}\r\n")]
    :trickle(time) => [
      test_peers.send(time.ms() / 2, "{usual[..3]}-wait\r\n"),
      test_peers.send(time.ms() / 2, "{usual}\r\n"),
    ]
    :shut_down(now, later) => {
      @is_shutting_down = true
      [test_peers.send(0, now), test_peers.send(50, later), Step { action: :close }]
    }
    :cut_off(bytes, words, ending) => [
      Step { action: :limit_reads(bytes, 24h.ms()) },
      test_peers.send(0, "{usual}\r\n"),
      test_peers.send(50, words),
      Step { after_ms: 200, action: ending },
    ]
    :hang_up => [Step { action: :close }]
    :reset => [Step { after_ms: 10, action: :reset }]  // At once, it would lose earlier answers.
    :stall => []
  }
}
