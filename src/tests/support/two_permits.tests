// Ann with a reissued permit and a warned one, and what can happen to their emails. Use it inside
// `with_relay`.
import server/scenarios { becomes_true, kill, main_host, set_peer, start, wait }
import ./fake_relay { Email, Quirk, Relay, Stage }
import ./mailbox { unsent_ids }
import ./scenes {
  Thawing, about_to_thaw, admin, change_structure, forecast, issue, set_address, settle, tally_now,
}

pub type Three = Int where 0 <= it < 3

// The relay takes an email late if it spends a minute or nine on it, after its final dot.
pub type Step =
  | lower_bridge
  | save_address(Three)
  | slow_once(Stage)
  | take_late_once(is_very_late: Bool)
  | hang_up_once
  | turn_away(Stage, reply: Three)
  | mend_relay
  | pass_seconds(Three)
  | cut_off_database
  | pause
  | crash

// Permit 1's day is restricted and permit 2's is expected to be, so each of the bridge's `limits`
// has led to a reissue and a warning.
pub data World { roads: Thawing, address: Text = "ann@example.com", limits: List<Int> = [9000] }

pub fn begin() -> World {
  roads = about_to_thaw()
  _ = issue(roads.ann, roads.route, "2027-03-15")
  forecast(roads.zone, [("2027-03-02", "-10"), ("2027-03-03", "3")])
  tally_now(roads.zone)
  settle()
  expect becomes_true(1m, () => unsent_ids() == [])
  World { roads }
}

fn World.limit_kg(self) -> Int { @limits.last() else panic("the bridge has a limit") }

pub fn World.act(edit self, step: Step) {
  match step {
    :lower_bridge => {
      @limits.push(@limit_kg() - 500)
      change_structure(@roads.bridge, @roads.zone, "Mill Creek", @limit_kg())
      settle()
    }
    :save_address(which) => {
      @address = ["ann@example.com", "ann@exmaple.com", "ann@haul.example"][which]
      set_address(@roads.ann.id, @address)
    }
    :slow_once(stage) => Relay.add(Quirk { stage, delay: 15s, is_once: true })
    :take_late_once(is_very_late) =>
      Relay.add(Quirk { stage: :dot, delay: if is_very_late { 9m } else { 1m }, is_once: true })
    :hang_up_once => Relay.add(Quirk { stage: :dot, reply: "", is_once: true })
    :turn_away(stage, which) => Relay.add(Quirk {
      stage,
      reply: ["550 not permitted", "554 refused", "451 try later"][which],
    })
    :mend_relay => Relay.mend()
    :pass_seconds(which) => wait([1s, 10s, 30s][which])
    :cut_off_database => {
      set_peer("sql", :down)
      wait(27s)
      set_peer("sql", :ok)
      expect becomes_true(1m, () => admin().get("/unsent").end is :status(200))
    }
    :pause => {
      main_host().pause(30s)
      wait(30s)
    }
    :crash => {
      kill()
      start([])
    }
  }
}

// Says of each of the permit's emails to Ann's address whether it has the present figure.
pub fn World.has_figure(self, emails: [Email], permit: Int) -> List<Bool> {
  emails
    .filter(email => email.to == @address)
    .map(email => email.subject())
    .filter(subject => subject.contains("ermit {permit} for"))
    .map(subject => subject.ends_with(" {@limit_kg().with_commas()} kg"))
}

// Returns the figure in each of permit 1's emails that a mailbox shows, after the first.
pub fn later_figures() -> List<Text> {
  reissues = Relay.shown().filter(email => email.subject().starts_with("Permit 1 "))
  reissues[1..].map(email => copy email.subject().last_bytes(8))
}
