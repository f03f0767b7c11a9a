// Whatever happens to Ann's address, her limit, the relay or the server, the last email that she's
// left with about each permit is the right one.
import keys
import server/scenarios {
  becomes_true, consistently, day, kill, main_host, move_clock, set_peer, start, wait,
}
import ./support/fake_relay { Email, Quirk, Relay, Stage }
import ./support/mailbox { unsent_ids }
import ./support/scenes {
  Thawing, about_to_thaw, admin, change_structure, forecast, issue, reissued_limits, set_address,
  settle, start_second_server, tally_now, with_relay,
}

with scenarios
with keys.Keys, keys.KeyChecks = scenes.server_keys()
with Relay = fake_relay.new()

type Three = Int where 0 <= it < 3

// The relay takes an email late if it spends a minute or nine on it, after its final dot.
type Step =
  | lower_bridge
  | save_address(Three)
  | slow_once(Stage)
  | take_late_once(is_very_late: Bool)
  | hang_up_once
  | turn_away(Stage, reply: Three)
  | mend_relay
  | pass_seconds(Three)
  | cut_off_database
  | pause
  | crash

type Steps = List<Step> where it.size <= 8

// Permit 1's day is restricted and permit 2's is expected to be, so each of the bridge's `limits`
// has led to a reissue and a warning.
data World { roads: Thawing, address: Text = "ann@example.com", limits: List<Int> = [9000] }

fn begin() -> World {
  roads = about_to_thaw()
  _ = issue(roads.ann, roads.route, "2027-03-15")
  forecast(roads.zone, [("2027-03-02", "-10"), ("2027-03-03", "3")])
  tally_now(roads.zone)
  settle()
  expect becomes_true(1m, () => unsent_ids() == [])
  World { roads }
}

fn World.limit_kg(self) -> Int { @limits.last() else panic("the bridge has a limit") }

fn World.act(edit self, step: Step) {
  match step {
    :lower_bridge => {
      @limits.push(@limit_kg() - 500)
      change_structure(@roads.bridge, @roads.zone, "Mill Creek", @limit_kg())
      settle()
    }
    :save_address(which) => {
      @address = ["ann@example.com", "ann@exmaple.com", "ann@haul.example"][which]
      set_address(@roads.ann.id, @address)
    }
    :slow_once(stage) => Relay.add(Quirk { stage, delay: 15s, is_once: true })
    :take_late_once(is_very_late) =>
      Relay.add(Quirk { stage: :dot, delay: if is_very_late { 9m } else { 1m }, is_once: true })
    :hang_up_once => Relay.add(Quirk { stage: :dot, reply: "", is_once: true })
    :turn_away(stage, which) => Relay.add(Quirk {
      stage,
      reply: ["550 not permitted", "554 refused", "451 try later"][which],
    })
    :mend_relay => Relay.mend()
    :pass_seconds(which) => wait([1s, 10s, 30s][which])
    :cut_off_database => {
      set_peer("sql", :down)
      wait(27s)
      set_peer("sql", :ok)
      expect becomes_true(1m, () => admin().get("/unsent").end is :status(200))
    }
    :pause => {
      main_host().pause(30s)
      wait(30s)
    }
    :crash => {
      kill()
      start([])
    }
  }
}

// Says of each of the permit's emails to Ann's address whether it has the present figure.
fn World.has_figure(self, emails: [Email], permit: Int) -> List<Bool> {
  emails
    .filter(email => email.to == @address)
    .map(email => email.subject())
    .filter(subject => subject.contains("ermit {permit} for"))
    .map(subject => subject.ends_with(" {@limit_kg().with_commas()} kg"))
}

fn play(steps: [Step]) {
  with_relay(() => {
    var world = begin()
    for step in steps {
      world.act(step)

      // Staff phone the haulers who are listed, so any other has to have been told.
      unsent = unsent_ids()
      for permit in [1, 2] {
        expect unsent.has(permit) or world.has_figure(Relay.shown(), permit).has(true)
      }
    }

    Relay.mend()
    wait(15m, jumps: 15)
    expect unsent_ids() == []
    for emails in [copy Relay.taken, Relay.shown()] {
      for permit in [1, 2] { expect world.has_figure(emails, permit).last() == true }
    }

    expect [1, 2].map(reissued_limits) == [copy world.limits, []]
  })
}

test "the last email at Ann's present address has her present limits" (steps: Steps) {
  set_time_limit(5m)
  play(steps)
}

test "an address that changes at any point of an email's sending is sent it too" {
  set_time_limit(2m)
  play([
    :slow_once(each(Stage.all)),
    :lower_bridge,
    :pass_seconds(each<Three>(0, 2)),
    :save_address(2),
  ])
}

test "whatever the relay does with an email, and however the server loses it, the next is the last" {
  set_time_limit(5m)
  play([
    each<Step>(:slow_once(:go_ahead), :take_late_once(false), :take_late_once(true), :hang_up_once),
    :lower_bridge,
    :pass_seconds(0),
    :lower_bridge,
    each<Step>(:cut_off_database, :pause, :crash),
    :pass_seconds(2),
  ])
}

test "a try that's answered doesn't put off the resend that an unanswered one calls for" {
  set_time_limit(2m)
  play([
    :take_late_once(true),
    :lower_bridge,
    :pass_seconds(0),
    :turn_away(:recipient, reply: 2),
    :lower_bridge,
    :crash,
    :pass_seconds(2),
  ])
}

// ## When the latest is sent again

// Returns the figure in each of permit 1's emails that a mailbox shows, after the first.
fn later_figures() -> List<Text> {
  reissues = Relay.shown().filter(email => email.subject().starts_with("Permit 1 "))
  reissues[1..].map(email => copy email.subject().last_bytes(8))
}

// Has the quirk meet the reissue at 8,500 kg, and then lowers the bridge again.
fn World.overtake(edit self, take quirk: Quirk) {
  Relay.add(Quirk { ..quirk, about: "is reissued at 8,500" })
  @act(:lower_bridge)
  wait(5s)
  @act(:lower_bridge)
}

test "the latest email is sent once more if an earlier one got no answer, and otherwise isn't" {
  set_time_limit(2m)
  (quirk, is_unanswered) = each(
    (Quirk { stage: :dot, delay: 90s }, false),
    (Quirk { stage: :dot, reply: "451 try later" }, false),
    (Quirk { stage: :dot, reply: "" }, true),
  )
  with_relay(() => {
    var world = begin()
    world.overtake(quirk)
    wait(2m)
    Relay.mend()
    wait(30m, jumps: 30)
    expect later_figures() == ["8,500 kg"] + List<Text>.filled(1 + Int(is_unanswered), "8,000 kg")
  })
}

// A scene can't pause a server just before its final dot, so the relay holds the email up instead.
test "a server that wakes long after its handover was checked has the latest sent once more" {
  set_time_limit(2m)
  with_relay(() => {
    var world = begin()
    world.overtake(Quirk { stage: :dot, delay: 21m, is_once: true })
    main_host().pause(20m)
    _ = start_second_server()
    wait(40m, jumps: 40)
    expect later_figures() == ["8,500 kg", "8,000 kg", "8,000 kg", "8,000 kg"]
    expect world.has_figure(copy Relay.taken, 1).last() == true
  })
}

// ## Refusals

const refusals: List<Text> = [
  "550 relay not permitted",
  "550 5.7.1 relaying denied",
  "552 too large",
  "554 refused",
]

test "whatever a refusal says, the latest email is tried hourly, and a later one doesn't wait" {
  set_time_limit(5m)
  (stage, reply) = (each(Stage.all), refusals[each(0..refusals.size)])
  with_relay(() => {
    var world = begin()
    Relay.add(Quirk { stage, reply })
    world.act(:lower_bridge)
    wait(5s)
    for _ in 0..2 {
      before = Relay.hits
      move_clock(1h)
      expect becomes_true(10s, () => Relay.hits == before + 2)
    }

    wait(1s)
    Relay.mend()
    world.act(:lower_bridge)
    expect becomes_true(10s, () => unsent_ids() == [])
    move_clock(1h)
    expect consistently(5s, () => later_figures() == ["8,000 kg"])
  })
}

// The relay is mended just before midnight on permit 1's travel day, or just after.
test "after the travel day, only a refusal that might pass is tried again" {
  set_time_limit(2m)
  (reply, is_for_good) = each(("550 relay not permitted", true), ("554 refused", false))
  is_day_over = each(false, true)
  with_relay(() => {
    var world = begin()
    move_clock(day * 4 + 14h + if is_day_over { 57m } else { 50m })
    Relay.add(Quirk { stage: :recipient, reply })
    world.act(:lower_bridge)
    wait(5s)
    Relay.mend()
    move_clock(6m)
    wait(5s)
    expect later_figures() == if is_day_over and is_for_good { [] } else { ["8,500 kg"] }
  })
}

test "a later email ends a retry that's under way, or follows it if that's too late" {
  set_time_limit(2m)
  stage = each(Stage.all)
  with_relay(() => {
    var world = begin()
    Relay.add(Quirk { stage: :recipient, reply: "550 relay not permitted" })
    world.act(:lower_bridge)
    wait(5s)
    Relay.mend()
    for _ in 0..2 { world.act(:slow_once(stage)) }
    move_clock(5m)
    wait(5s)
    world.act(:lower_bridge)
    expect becomes_true(2s, () => later_figures() == ["8,000 kg"])
    wait(15s)
    expect later_figures()
      == if stage == :dot { ["8,000 kg", "8,500 kg", "8,000 kg"] } else { ["8,000 kg"] }
  })
}

test "slow retries hold up no other permit's email, even the same hauler's" {
  set_time_limit(2m)
  with_relay(() => {
    Thawing { ann, route, .. } = begin().roads
    refusal = Quirk { stage: :dot, about: "2027-03-06", reply: "554 refused" }
    Relay.add(copy refusal)
    refused = List.filled_by(40, _ => issue(ann, route, "2027-03-06"))
    wait(10s)
    Relay.mend()
    Relay.add(Quirk { ..refusal, delay: 15s })
    move_clock(5m)
    wait(5s)
    expect Relay.hits > refused.size
    _ = issue(ann, route, "2027-03-07")
    expect becomes_true(2s, () => unsent_ids() == refused)
  })
}
