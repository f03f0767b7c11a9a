// Reads the emails that a scene's usual relay has taken, and what the server says of them.
import server/scenarios { Checkpoint, Reply, checkpoint, last_as_reply, wait }
import ./scenes { admin, settle }

const ann: Str = "ann@example.com"

fn emails_to(since: Checkpoint, address: Str) -> List<Reply> {
  since.outgoing_calls("MAIL {address}").map(call => last_as_reply([call]))
}

pub fn subjects(since: Checkpoint, address: Str = ann) -> List<Text> {
  emails_to(since, address).map(email => email.header("subject"))
}

// Returns the text of each email.
pub fn letters(since: Checkpoint, address: Str = ann) -> List<Text> {
  emails_to(since, address).map(email => email.body.replace("\r", ""))
}

pub fn letters_about(since: Checkpoint, permit: Int, address: Str = ann) -> List<Text> {
  letters(since, address)
    .filter(letter => letter.contains("Permit: {permit},") or letter.contains("Permit: {permit}\n"))
}

// Gives emails time to go, and then returns the text of the last about Ann's permit.
pub fn last_letter(since: Checkpoint, permit: Int) -> Text {
  wait(15s)
  letters_about(since, permit).last() else panic("it has had no email")
}

// Returns the subjects of the emails that a step leads to.
pub fn emails_of(step: fn()) -> List<Text> {
  since = checkpoint()
  step()
  wait(30s)
  settle()
  subjects(since).sorted()
}

pub fn is_emailed(permit: Int) -> Bool {
  admin().get("/permits/{permit}/reissues").contains("emailed_at")
}

pub fn unsent_ids() -> List<Int> {
  listed = admin().get("/unsent")
  List.filled_by(listed.int_at("items.size"), i => listed.int_at("items.{i}.permit_id"))
}
