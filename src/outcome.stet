// What became of a message, going by how its session with the relay ended.
import smtp

// Whether a later try could go better.
pub type Fault = passing | final

pub type Outcome =
  | sent
  | not_sent(reason: Text, Fault)  // Another producer's report may still get through.
  | unusable(reason: Text, Fault)  // The relay failed before it was told whom the message is for.
  // The relay may have the whole message, but didn't accept or refuse it.
  | unconfirmed(reason: Text)

// The client gave up on the session, because of what the relay answered or offered.
pub fn Outcome.of_client_failure(client: smtp.Client, failure: smtp.Failure) -> Outcome {
  answer = last_answer(client)
  match failure {
    // The answer's text is left out here, because it may repeat the password.
    :refused if client.stage() is :sign_in =>
      :unusable(describe_answer("{answer.code} to the sign-in"), answer.fault())
    :refused if answer.is_error() => known_not_taken(client, answer.reason(), answer.fault())
    :refused => Outcome.without_yes_or_no(client, answer.reason(), :final)
    :malformed => Outcome.without_yes_or_no(client, "the relay's answer isn't SMTP", :final)
    :no_tls => :unusable("the relay doesn't offer STARTTLS", :final)
    :no_auth_method => :unusable("the relay doesn't offer to sign in by password", :final)
    :no_eight_bit | :no_utf8 | :wrong_state =>
      panic("the options ask for no 8-bit text, and each step is followed")
  }
}

// The session ended with neither an acceptance nor an error code, so the relay may have taken the
// message if it was given all of it.
pub fn Outcome.without_yes_or_no(client: smtp.Client, take reason: Text, fault: Fault) -> Outcome {
  if client.stage() is :end_of_data { return :unconfirmed(reason) }

  // From MAIL on, the client holds back a refusal until the commands that were sent with it have
  // been answered. That refusal tells the operator more than what happened next.
  if client.has_sent_mail_command and first_refusal(client) is some(refusal) {
    return known_not_taken(client, refusal.reason(), fault)
  }

  known_not_taken(client, reason, fault)
}

// The relay can't have taken the message. If it refused a command with an error code, that decides
// the fault, however the session went on to end.
fn known_not_taken(client: smtp.Client, take reason: Text, ending: Fault) -> Outcome {
  fault = match first_refusal(client) {
    some(refusal) if refusal.is_error() => refusal.fault()
    else => ending
  }

  if client.has_sent_mail_command { :not_sent(reason, fault) } else { :unusable(reason, fault) }
}

// The client lists a refusal of the recipient, which a later answer may follow. Any other refusal
// is still its last answer.
fn first_refusal(client: smtp.Client) -> Answer? {
  if client.refusals.first() is some(refusal) {
    return Answer { code: refusal.raw_code, text: refusal.text }
  }

  answer = last_answer(client)
  if answer.is_error() { answer } else { none }
}

data Answer { code: Int, text: Text }

fn last_answer(client: smtp.Client) -> Answer {
  Answer { code: client.code, text: client.last_reply_text }
}

fn Answer.is_error(self) -> Bool { @code >= 400 }

fn Answer.fault(self) -> Fault {
  if 400 <= @code < 500 { :passing } else { :final }
}

fn Answer.reason(self) -> Text { describe_answer("{@code} {@text}") }

// `answer` begins with the relay's code.
pub fn describe_answer(answer: Str) -> Text { "the relay answered {answer}" }
