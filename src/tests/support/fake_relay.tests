// A mail relay for the scenes that need more than the usual one does. It can stall or refuse at any
// step of an email, or for what the email says, and it takes one even if the server has hung up.
import net
import streams
import tasks
import server/scenarios { wait }

pub const setting: Str = "SMTP=server:2525"

pub data Email { to: Text, text: Text }

fn Email.header(self, name: Str) -> Text {
  @text.lines().filter_map(line => line.strip_prefix("{name}: ")).first() else panic("no {name}")
}

pub fn Email.subject(self) -> Text { @header("Subject") }

pub fn Email.message_id(self) -> Text { @header("Message-ID") }

// These are the replies to RCPT, to DATA and to the final dot.
pub type Stage = recipient | go_ahead | dot

// What the relay does at one stage of each email whose address or text has `about` in it. It waits
// for `delay`, and then gives `reply`, or its usual one. An empty reply takes the email and hangs
// up.
pub data Quirk {
  stage: Stage,
  about: Text = "",
  delay: Duration = 0s,
  reply: Text? = none,
  is_once: Bool = false,
}

// `hits` counts the times that a quirk has applied.
pub shared type State {
  quirks: List<Quirk> = [],
  pub readonly hits: Int = 0,
  pub readonly taken: List<Email> = [],
}

pub fn new() -> State { State {} }

pub shared port Relay = State { add, mend, all_taken, shown, quirk_for, keep }

pub fn State.add(edit self, take quirk: Quirk) { @quirks.push(quirk) }

pub fn State.mend(edit self) { @quirks.clear() }

fn State.all_taken(self) -> List<Email> { @taken }

// The emails that mailboxes show. Each hides one whose Message-ID it has seen.
pub fn State.shown(self) -> List<Email> {
  var seen = Set<(Text, Text)>()
  @taken.filter(email => seen.add((email.to, email.message_id())))
}

fn State.quirk_for(edit self, stage: Stage, seen: Str) -> Quirk {
  at = @quirks.find_where(each => each.stage == stage and seen.contains(each.about))
    else return Quirk { stage }
  @hits += 1
  if @quirks[at].is_once { @quirks.remove(at) } else { copy @quirks[at] }
}

fn State.keep(edit self, take email: Email) { @taken.push(email) }

fn answer(stage: Stage, seen: Str, usual: Str) -> Text {
  quirk = Relay.quirk_for(stage, seen)
  if quirk.delay > 0s { _ = tasks.sleep(quirk.delay) }
  quirk.reply else usual
}

fn converse(client: net.Conn) {
  var lines = streams.LineReader.new(1000), to = "", body: Text? = none
  client.add("220 ready\r\n")
  while client.next_line(edit lines) {
    line = lines.line().utf8_lossy()
    if edit body is some(text) and line != "." {
      text.add(line.strip_suffix("=") else "{line}\n")
      continue
    }

    var reply = "250 ok"
    if body.take() is some(text) {
      reply = answer(:dot, text, reply)
      if reply.is_empty() or reply.starts_with("250") { Relay.keep(Email { to, text }) }
    } else if line.strip_prefix("RCPT TO:") is some(recipient) {
      to = recipient.trim_chars(ascii_set("<>"))
      reply = answer(:recipient, to, reply)
    } else if line == "DATA" {
      reply = answer(:go_ahead, to, "354 go on")
      if reply.starts_with("354") { body = "" }
    } else if line.starts_with("EHLO") {
      reply = "250-relay\r\n250 STARTTLS"
    } else if line == "STARTTLS" {
      reply = "220 go on"  // A scene's TLS passes bytes as they are.
    }

    if reply.is_empty() or line == "QUIT" { return }
    client.add("{reply}\r\n")
  }
}

// Run this beside the server.
pub fn serve() {
  listener = net.listen("0.0.0.0", 2525) catch e { panic("the relay can't listen: {e}") }
  scenarios.each_new(
    () => if listener.next_client() is :ok(client) { some(client) } else { none },
    client => converse(client) catch _ {},  // The server may hang up at any point.
  )
}

// Returns the emails that the relay takes because of a step.
pub fn taken_after(step: fn()) -> List<Email> {
  before = Relay.all_taken().size
  step()
  wait(30s)
  copy Relay.all_taken()[before..]
}
