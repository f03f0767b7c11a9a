// Whatever happens to Ann's address, her limit, the relay or the server, the last email that she's
// left with about each permit is the right one.
import keys
import server/scenarios { becomes_true, consistently, day, move_clock, wait }
import ./support/fake_relay { Quirk, Relay, Stage }
import ./support/mailbox { unsent_ids }
import ./support/scenes { Thawing, issue, reissued_limits, with_relay }
import ./support/two_permits { Step, Three, begin, later_figures }

with scenarios
with keys.Keys, keys.KeyChecks = scenes.server_keys()
with Relay = fake_relay.new()

type Steps = List<Step> where it.size <= 8

fn play(steps: [Step]) {
  with_relay(() => {
    var world = begin()
    for step in steps {
      world.act(step)

      // Staff phone the haulers who are listed, so any other has to have been told.
      unsent = unsent_ids()
      for permit in [1, 2] {
        expect unsent.has(permit) or world.has_figure(Relay.shown(), permit).has(true)
      }
    }

    Relay.mend()
    wait(15m, jumps: 15)
    expect unsent_ids() == []
    for emails in [copy Relay.taken, Relay.shown()] {
      for permit in [1, 2] { expect world.has_figure(emails, permit).last() == true }
    }

    expect [1, 2].map(reissued_limits) == [copy world.limits, []]
  })
}

test "the last email at Ann's present address has her present limits" (steps: Steps) {
  set_time_limit(5m)
  play(steps)
}

test "an address that changes at any point of an email's sending is sent it too" {
  set_time_limit(2m)
  play([
    :slow_once(each(Stage.all)),
    :lower_bridge,
    :pass_seconds(each<Three>(0, 2)),
    :save_address(2),
  ])
}

test "whatever the relay does with an email, and however the server loses it, the next is the last" {
  set_time_limit(5m)
  play([
    each<Step>(:slow_once(:go_ahead), :take_late_once(false), :take_late_once(true), :hang_up_once),
    :lower_bridge,
    :pass_seconds(0),
    :lower_bridge,
    each<Step>(:cut_off_database, :pause, :crash),
    :pass_seconds(2),
  ])
}

test "a try that's answered doesn't put off the resend that an unanswered one calls for" {
  set_time_limit(2m)
  play([
    :take_late_once(true),
    :lower_bridge,
    :pass_seconds(0),
    :turn_away(:recipient, reply: 2),
    :lower_bridge,
    :crash,
    :pass_seconds(2),
  ])
}

// ## Refusals

const refusals: List<Text> = [
  "550 relay not permitted",
  "550 5.7.1 relaying denied",
  "552 too large",
  "554 refused",
]

test "whatever a refusal says, the latest email is tried hourly, and a later one doesn't wait" {
  set_time_limit(5m)
  (stage, reply) = (each(Stage.all), refusals[each(0..refusals.size)])
  with_relay(() => {
    var world = begin()
    Relay.add(Quirk { stage, reply })
    world.act(:lower_bridge)
    wait(5s)
    for _ in 0..2 {
      before = Relay.hits
      move_clock(1h)
      expect becomes_true(10s, () => Relay.hits == before + 2)
    }

    wait(1s)
    Relay.mend()
    world.act(:lower_bridge)
    expect becomes_true(10s, () => unsent_ids() == [])
    move_clock(1h)
    expect consistently(5s, () => later_figures() == ["8,000 kg"])
  })
}

// The relay is mended just before midnight on permit 1's travel day, or just after.
test "after the travel day, only a refusal that might pass is tried again" {
  set_time_limit(2m)
  (reply, is_for_good) = each(("550 relay not permitted", true), ("554 refused", false))
  is_day_over = each(false, true)
  with_relay(() => {
    var world = begin()
    move_clock(day * 4 + 14h + if is_day_over { 57m } else { 50m })
    Relay.add(Quirk { stage: :recipient, reply })
    world.act(:lower_bridge)
    wait(5s)
    Relay.mend()
    move_clock(6m)
    wait(5s)
    expect later_figures() == if is_day_over and is_for_good { [] } else { ["8,500 kg"] }
  })
}

test "a later email ends a retry that's under way, or follows it if that's too late" {
  set_time_limit(2m)
  stage = each(Stage.all)
  with_relay(() => {
    var world = begin()
    Relay.add(Quirk { stage: :recipient, reply: "550 relay not permitted" })
    world.act(:lower_bridge)
    wait(5s)
    Relay.mend()
    for _ in 0..2 { world.act(:slow_once(stage)) }
    move_clock(5m)
    wait(5s)
    world.act(:lower_bridge)
    expect becomes_true(2s, () => later_figures() == ["8,000 kg"])
    wait(15s)
    expect later_figures()
      == if stage == :dot { ["8,000 kg", "8,500 kg", "8,000 kg"] } else { ["8,000 kg"] }
  })
}

test "slow retries hold up no other permit's email, even the same hauler's" {
  set_time_limit(2m)
  with_relay(() => {
    Thawing { ann, route, .. } = begin().roads
    refusal = Quirk { stage: :dot, about: "2027-03-06", reply: "554 refused" }
    Relay.add(copy refusal)
    refused = List.filled_by(40, _ => issue(ann, route, "2027-03-06"))
    wait(10s)
    Relay.mend()
    Relay.add(Quirk { ..refusal, delay: 15s })
    move_clock(5m)
    wait(5s)
    expect Relay.hits > refused.size
    _ = issue(ann, route, "2027-03-07")
    expect becomes_true(2s, () => unsent_ids() == refused)
  })
}
