// Whatever happens to Ann's address, her limit, the relay or the server, the last email that she's
// left with about each permit is the right one.
import keys
import server/scenarios { wait }
import ./support/fake_relay { Relay, Stage }
import ./support/mailbox { unsent_ids }
import ./support/scenes { reissued_limits, with_relay }
import ./support/two_permits { Step, Three, begin }

with scenarios
with keys.Keys, keys.KeyChecks = scenes.server_keys()
with Relay = fake_relay.new()

type Steps = List<Step> where it.size <= 8

fn play(steps: [Step]) {
  with_relay(() => {
    var world = begin()
    for step in steps {
      world.act(step)

      // Staff phone the haulers who are listed, so any other has to have been told.
      unsent = unsent_ids()
      for permit in [1, 2] {
        expect unsent.has(permit) or world.has_figure(Relay.shown(), permit).has(true)
      }
    }

    Relay.mend()
    wait(15m, jumps: 15)
    expect unsent_ids() == []
    for emails in [copy Relay.taken, Relay.shown()] {
      for permit in [1, 2] { expect world.has_figure(emails, permit).last() == true }
    }

    expect [1, 2].map(reissued_limits) == [copy world.limits, []]
  })
}

test "the last email at Ann's present address has her present limits" (steps: Steps) {
  set_time_limit(5m)
  play(steps)
}

test "an address that changes at any point of an email's sending is sent it too" {
  set_time_limit(2m)
  play([
    :slow_once(each(Stage.all)),
    :lower_bridge,
    :pass_seconds(each<Three>(0, 2)),
    :save_address(2),
  ])
}

test "whatever the relay does with an email, and however the server loses it, the next is the last" {
  set_time_limit(5m)
  play([
    each<Step>(:slow_once(:go_ahead), :take_late_once(false), :take_late_once(true), :hang_up_once),
    :lower_bridge,
    :pass_seconds(0),
    :lower_bridge,
    each<Step>(:cut_off_database, :pause, :crash),
    :pass_seconds(2),
  ])
}

test "a try that's answered doesn't put off the resend that an unanswered one calls for" {
  set_time_limit(2m)
  play([
    :take_late_once(true),
    :lower_bridge,
    :pass_seconds(0),
    :turn_away(:recipient, reply: 2),
    :lower_bridge,
    :crash,
    :pass_seconds(2),
  ])
}
