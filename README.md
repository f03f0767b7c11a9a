# Spring Thaw Limits

Roads lose strength when the ground thaws in spring, so a road agency has to post lower weight
limits on its weak culverts and bridges. This service works out when those limits apply, lowers the
overweight permits that they affect, and emails the haulers who hold them. It's an HTTP service that
keeps its data in Postgres, and it has one public page, which lists the restrictions in force.

## How it works
Staff enter each climate zone's daily high and low. Once a day, a job called the **tally** adds
those up into the winter's freezing index and thawing index, in degree-days. When thawing reaches
the zone's set fraction of freezing, the tally declares a **restriction**, which lasts for the
zone's recovery period. The fraction and the period are the zone's **rule**. During a restriction,
each of the zone's **structures**, which are its weak culverts and bridges, has its posted limit.

A **permit** lets a hauler take a given weight along one route on one day. Its **terms** are the
weight that it allows now, and whether a restriction covers the trip. Whenever something may have
changed those, the server works them out again, which is called a **review**. If they have changed,
the permit is **reissued** and its hauler is emailed. Once its day has passed, it's a **finished
trip**.

Staff can also enter a zone's forecast, and the tally then works out which days it expects to be
restricted. A permit for today or later has an **expected limit** if restricting those days would
lower it, and the figure is what it would then allow. Unless the permit is reissued at the same
time, its hauler is emailed a **warning** when that figure appears or changes, and an **all-clear**
when it goes.

Emails go through a mail **relay**. A permit's latest email is tried until the relay takes it for
the hauler's present address, or the travel day is over. NOTES.md has the finer rules.

## Trying it
You need Stet, Postgres 14 or later, openssl and curl 7.82 or later. Run these in bash, from the top
of the project. They build the server and start it on a new development database, with its emails
going to its log.

    stet build
    export ADMIN_TOKEN=$(openssl rand -hex 16) SMTP=log MAIL_FROM=permits@roads.example
    DATA=$(mktemp -d) kit/bin/with-database tmp/main &
    curl -s --retry 30 --retry-delay 1 --retry-connrefused 127.0.0.1:8080/healthz

Next, add a zone, a bridge, a route and a hauler, and issue her a permit for 60,000 kg. Each reply
has the new id. Ann's is 2, since the first account is the one that `ADMIN_TOKEN` signs in to.

    api() { curl -sS -X "$1" "127.0.0.1:8080$2" -H "Authorization: Bearer $ADMIN_TOKEN" ${3:+--json "$3"}; echo; }
    api POST /zones '{"name": "North", "thaw_fraction": 0.3, "recovery_days": 56}'
    api POST /structures '{"zone_id": 1, "name": "Mill Creek", "kind": "bridge", "road": "Highway 6", "posted_limit_kg": 18000}'
    api POST /routes '{"name": "Mine road", "structure_ids": [1]}'
    api POST /accounts '{"name": "Ann", "role": "hauler", "email": "ann@example.com"}'
    api POST /permits '{"hauler_id": 2, "route_id": 1, "travel_on": "2027-01-20", "weight_kg": 60000}'

Now enter a day with 10 degree-days of freezing and one with 3 of thawing, which reaches the
fraction. Then run the tally, and give the permit's review a moment.

    api PUT /zones/1/readings/2026-12-20 '{"high": -5.5, "low": -14.5}'
    api PUT /zones/1/readings/2027-01-05 '{"high": 7.2, "low": -1.2}'
    api POST /zones/1/tally
    sleep 3; api GET /permits/1

The log shows Ann's email, and the permit now allows 18,000 kg:

```json
{"id":1,"hauler_id":2,"route_id":1,"travel_on":"2027-01-20","weight_kg":60000,"limit_kg":18000,"is_restricted":true,"reissue_count":1}
```

The page at http://127.0.0.1:8080/ lists the bridge while the restriction is in force, from
5 January through 1 March 2027. To stop the server, run `kill $!`.

## Deploying it
Build it with `stet release`, and give it these settings as environment variables. Any number of
copies can share a database. If a setting is bad, the server names it and exits with status 2.

| Setting | What it is |
|-|-|
| `DATABASE_URL` | The Postgres database |
| `ADMIN_TOKEN` | The first staff account's token, of 16 bytes or more |
| `SMTP`, `MAIL_FROM` | The mail relay's HOST:PORT, which needs TLS, and the sender's address |
| `SMTP_LOGIN` | user:password@HOST, if the relay needs a login |
| `TIME_ZONE`, `TALLY_HOUR` | The agency's time zone (UTC), and the hour of the daily tally there (10) |
| `HOST`, `PORT`, `HOSTS` | Where it listens (127.0.0.1 and 8080), and the names that it answers to |

## Upgrading
Stop every copy of the older build before you start a newer one, since its tally may go by older
rules. The new build updates the database as it starts, and you shouldn't go back after that. A
build from before forecasts can't use the updated database, and one from before refused emails were
retried doesn't keep track of which are unsent in the same way.

- If the older build didn't extend a restriction for a second thaw, each zone's next tally goes as
  if its rule had just been saved.
- If the older build gave up a refused email, and that's the latest of a coming trip, it's tried
  again five minutes after the upgrade.
- An address that was corrected under an older build gets no resend of what went to the wrong one,
  since those builds didn't record where an email went. Phone the hauler, or change the address to
  another that works and then back.

## Routes
Callers send their token as `Authorization: Bearer TOKEN`, and bodies are JSON. Temperatures are in
°C to a tenth, and weights are gross, in kilograms. A list of accounts, zones, structures, routes,
permits or unsent emails has 100 `items` at most, so pass its `next` as `?after=`. A request that
repeats an `idempotency-key` header gets the first reply, or 409 if its body differs. A request for
a token is the exception, and gets a new one each time.

| Who | Route | What it does |
|-|-|-|
| Anyone | `GET /` | Shows the page of restrictions in force, and of those that are expected. |
| | `GET /healthz` | Says that the server is running. |
| Haulers and staff | `GET /permits`, `/permits/:id` | Shows permits, and a hauler sees only their own. One with a `review_at` is waiting for a review, so it may be about to change. One with an expected limit has an `expected_limit_kg`. |
| | `GET /permits/:id/reissues` | Lists a permit's reissues, each with its `issued_at`. One has an `emailed_at` from when the relay first took its email, which stays if that's sent again. |
| | `GET /routes` | Lists the routes, and the structures on each. |
| Staff | `GET` and `POST` on `/zones`, `/structures` and `/accounts`, and `POST /routes` | Lists or adds them, with bodies as in the example above. A kind is `culvert` or `bridge`, and a role is `hauler` or `staff`. |
| | `PUT /zones/:id`, `/structures/:id`, `/routes/:id` | Changes one, and takes the same body as its `POST`. |
| | `PUT /zones/:id/readings/:day` | Enters or corrects a day's `high` and `low`. |
| | `GET /zones/:id/winters/:year` | Shows the running sums, missing days and restrictions of the winter that ends in that year. |
| | `PUT /zones/:id/forecast` | Takes `{"days": [{"day": …, "high": …, "low": …}]}`, for days from today to 7 days ahead. It replaces the zone's forecast from today on, but keeps today's if it has days and they're all later. |
| | `GET /zones/:id/forecast` | Shows the forecast `days` that still count, and the last tally's `expected` runs of days, each with its `starts_on` and `lifts_on`. |
| | `POST /zones/:id/tally` | Tallies the zone now, without waiting for the daily run. |
| | `POST /permits`, `DELETE /permits/:id` | Issues or cancels a permit. |
| | `PUT /permits/:id/travel_on` | Takes `{"travel_on": …}`, moves the permit to that day, and returns it with that day's limits. It keeps its number and its past reissues. No email confirms the move, but if the limits differ, the hauler gets the usual reissue, warning or all-clear. A day before today gets 400, and a finished trip gets 409. |
| | `GET /unsent` | Lists the haulers to phone: each permit for today or later whose latest email, of any kind, the relay hasn't taken, whether that's waiting, was refused or has to go again. They're in order of number, with `permit_id`, `hauler_id`, `hauler`, `email`, `travel_on`, `limit_kg` and any `expected_limit_kg`. |
| | `POST /accounts/:id/token` | Returns a new token, which ends the last. The first account gets 409, so change `ADMIN_TOKEN` instead. |
| | `PUT /accounts/:id/email` | Takes `{"email": …}` and saves it. That can resend the hauler's latest emails, as NOTES.md says. |

## Limits
- A spring thaw gets no new restriction if the index never fell back under the fraction.
- If readings stop, the forecast runs out, and haulers get an all-clear.
- An email that's already being sent at a move may give the old day.
- The server waits 20 seconds for a relay's reply, or ten minutes for the one that takes an email.
- `GET /healthz` doesn't check the database.
- Retries and resends need a server, the database and the relay to be up, and a backlog delays them.
- Permits are numbered in one series, so the gaps in a hauler's numbers count the others'.
- If an older email may have reached the relay after a permit's latest, the latest is sent again
  within 15 minutes. The older one can still be left as the last in three cases, where the "final
  dot" is the line that ends an email as it's sent:
  - The relay takes it over 12 minutes after its final dot, and the server never hears that it did.
  - A server freezes for about that long, between its last check and the final dot. It then sends
    the dot, but dies or can't reach the database.
  - The relay takes the emails in the right order, and delivers them in another.

## What's proved, and what's tested
The proofs cover the calculations, and some of the steps that the server takes. They don't show that
a calculation is given the right data, or that its answer is saved, shown or emailed correctly. No
proof sees what a SQL statement does. Those jobs are checked at run time or only tested, as below.

### Proved
For any list of a winter's readings in date order (src/thaw.stet):
- Each day's freezing and thawing indexes are the exact sums up to that day. Thawing only counts
  from 1 January, once something has frozen.
- A thaw is a day on which the thawing index reaches the set fraction of a freezing index above
  zero, from under it. Every thaw begins a full recovery period of restricted days, and no other day
  is restricted.
- The first thaw starts a restriction. A later one extends the restriction that covers its day, or
  else starts another. Each lifts the recovery period after a thaw, and no two overlap.

For any two lists of a zone's restrictions (src/thaw.stet):
- The days that count as changed are exactly those which one list restricts and the other doesn't.

For any restrictions that a forecast would give, and any that are declared (src/outlook.stet):
- The expected runs have exactly the days that the first cover and the second don't. They're in date
  order, and there's a gap between each and the next.

For any date (src/thaw.stet):
- It's put in the winter that runs from the 1 July on or before it to the next 30 June.
- A restriction of n days covers it exactly when it's one of the n days from the start.
- The winters that are searched for restrictions in force that day leave none out, so long as each
  restriction lifts within 365 days of its winter's end.
- A zone is restricted that day exactly when one of its restrictions covers it. If several do, they
  count as one period, with all of their days and no others.

For any list of a route's posted limits and the periods in which they apply (src/limits.stet):
- A permit is restricted exactly when its travel date is inside one of those periods.
- Its limit is then the lowest of those that apply and its own weight, so it's never above any of
  them. It's never reissued on the terms that it already has.
- When a reissue is made, it names the structure with the lowest limit of those restricted on the
  travel day, if there are any.
- A structure that's chosen for an email has the lowest limit of those that apply on the travel day,
  and gives the email's figure. A restricted permit whose terms are right always has one. That the
  latest email names it, from the route as it then is, is only tested.
- A permit has an expected limit exactly when its trip hasn't passed, and a structure with a limit
  under the permit's is expected to be restricted that day. It's the lowest such limit, and the
  structure that's named has it.
- If a coming trip's terms are right, and its expected days are then declared, it allows just its
  expected limit. If it had none, it allows what it did.
- Until the travel day is over, a review calls for an email exactly when the terms or the expected
  limit change. After that, it only does when the terms change.

Of the calls that the server makes:
- Every route that can change something is for staff only. Telling who is staff is only tested.
- The server asks for a zone's lock before it notes that a winter or a new rule needs a tally.
- A winter's tally declares each restriction that's called for and missing, withdraws each that
  isn't called for, and declares or withdraws no other.
- A review queues one email if it reissues the permit or calls for a warning or an all-clear, and
  otherwise none. A try at sending it only counts it as taken if the mail library says that the
  relay took it.
- A review that's marked as being for a forecast alone never adds a reissue. Which are marked so is
  only tested.
- A finished trip is never moved, and no trip is moved into the past. That goes by the day that it
  is once the permit has been locked.
- A move is for the permit and the day that were asked for, and the permit is then reviewed. A move
  to a different day that passes the two date checks is always tried. That nothing else refuses it,
  and which error a refusal gets, are only tested.

### Checked at run time
The database refuses any commit that breaks one of these, whichever route, job or person made it
(src/database.stet). They aren't proved, so a faulty change would get a 500.
- **A saved permit is restricted exactly when a restriction on its route covers its day, and its
  limit is the lowest of its weight and those posted limits.** That checks the queries that mark
  permits for review and load their postings. It lets off two kinds of permit:
  - One that has a `review_at`. It has its old terms until the review runs.
  - One whose trip was before the day on which its route, or a structure on it, was last saved. For
    a route that's older than this check, that's any trip through the day that the check was added.
- With no exception, a permit allows no more than its first weight, and has the terms of its latest
  reissue, or its first terms if it has none.
- Each reissue has one email saved for it. A permit's latest saved email has its limit and its
  expected limit, and a permit that has had no email expects none.
- A reading only changes if its winter is listed for a tally. A reading or a restriction is saved
  under its day's winter, and a restriction lifts within 365 days of that winter's end.
- The first account has no token but `ADMIN_TOKEN`.

The server also checks that the readings which it sums are in date order. And `stet test` refuses
any statement of the server's that would change a permit's number, hauler, route or first weight.

### Only tested
Tests check the following, and no proof does.
- That a tally loads the right readings and rule, that the saved restrictions are those that it
  worked out, and which winters a saved rule or an upgrade reaches.
- Which forecasts are accepted, which of their days count, and that a tally sums those with the
  right winter's readings and saves the runs that it worked out.
- That a forecast changes no index, no declared restriction and no permit's terms.
- That each permit's expected limit follows every tally and change. The database doesn't check that,
  since it depends on what day it is.
- That a move's statements change no other permit, and that an email which is sent after a move
  gives the new day, and says so if it's out of date.
- That a tally doesn't reissue a permit unless its travel day is one of those that changed, and
  which permits `GET /unsent` lists.
- That the daily tally and the reviews run, and that each email arrives with the right words at the
  right address, through crashes and outages. test/relay.py tries TLS and `SMTP_LOGIN` on a local
  relay, and freezes a server as it sends, but neither a hosted relay nor a crash of Postgres itself
  has been tried.
- That the last email at a hauler's present address has the permit's present limit and any expected
  limit. src/tests/last_email.tests draws new addresses, refusals, late replies, outages, pauses and
  crashes.
- That a refused email is tried again, and holds up no other, and that sending an email again adds
  no reissue.
- Which structure is named when several tie, that a repeated request gets its first reply, and that
  a bad setting stops the server.
- What day it is for the agency, and so which trips have passed, and the public page's HTML.
- That a hauler sees only their own permits, and that no reply gives another's away, apart from the
  gaps in their numbers.
- That overlapping changes all succeed and miss nothing. src/tests/races.tests forces the worst
  order for each lock.

src/tests/model.tests compares the server with a plain model, under generated actions.
test/season.py does so for two copies of the built server, through corrected readings, new rules,
changed structures and routes, moves, forecasts and new addresses. It has been run with 40 zones and
17,000 permits.

To check all of this, run `stet prove --thorough` and then `stet test --thorough --scripts`.
AGENTS.md says where each rule is tested.
