# Reviews
The bugs below have been fixed, and the owner has settled the questions. README.md and NOTES.md say
what holds now.

## 7 January 2027, at 9db40bb
One small bug, in the words of an email. No wrong limit, lost data or leak was found.

### What was tried
All of it ran on the built server, with Postgres and a local TLS mail relay.
- Odd names, addresses, temperatures, dates, ids and paging. A stranger, another hauler, and repeated
  idempotency keys.
- Moves on a restriction's last day and its lifting day, around midnight in Chicago, and while an
  email was waiting, rejected or being sent.
- The daily tally in the hour that daylight saving skips, and after three days with the server down.
- Eight callers making about 4,000 mixed changes on two servers, with three kills. All 227 permits
  and their last emails then matched a separate calculation.
- 150 refused or deferred emails among 300 good ones, which still went in seconds.
- 60,000 permits, on routes of up to 201 structures. No timed request took a second.
- Ten hand-written changes that break the database's rules. Each was refused.

### Bugs
**1. An email that's sent after a move can name a structure that isn't restricted on its travel date.**
Its limit is right.

Input: it's 3 March 2027. North has 5 days and South has 56. Each has a fraction of 0.3, a reading of
-20 for 10 January, and a bridge posted at 18,000 kg: Mill in North and Elk in South. One route
crosses both. The relay rejects Ann's address with a 550.
1. Enter 6 for 1 March in North, and tally. Mill is restricted through 5 March.
2. Issue Ann a permit for 60,000 kg on 4 March. It's reissued at 18,000 kg, and the email is rejected.
3. Enter 6 for 3 March in South, and tally. Elk is restricted through 27 April.
4. Move the permit to 20 March, and give Ann an address that works.

Right answer: an email for 20 March names Elk, or at least doesn't name Mill. The ticket says that a
moved permit is "for the new day alone, wherever it's shown", and README.md said that the structure
which a reissue names is restricted that day.

What it did: Ann's only email says "The lowest posted limit is at Mill" and "Travel date:
2027-03-20". It isn't marked as out of date, and the public page says that Mill's restriction ends
with 5 March.

### For the owner to decide
Each was seen, and may be what you want. Those that could hurt most come first.
1. **Should a spring thaw be restricted if the index never fell back under the fraction?** With 0.3
   and 56 days, enter -10 for 20 December, 10 for 2 January, -1 for 10 to 29 January, and 8 for 10 to
   18 March. The only restriction lifts on 27 February, so trucks have full weight in the March thaw.
2. **Should a hauler be told of a canceled permit?** No email goes, and the permit and its reissues
   are deleted. A hauler who holds the paperwork may still drive.
3. **Should correcting an old winter use today's rule?** A zone's fraction went from 0.3 to 0.5 in
   January 2028. Entering a 2027 reading again, unchanged, then withdrew that spring's restriction.
   A trip from March 2027 went from 9,000 to 60,000 kg, and its hauler was emailed.
4. **Should a finished trip get a limit that was set after it?** A bridge went from 18,000 to 5,000 kg
   two days after a trip. A late reading then restricted that day, and the trip was reissued at
   5,000 kg.
5. **Should a move on the travel day leave a record?** A permit for today can be moved at 23:59, when
   the truck may have crossed, and is then good for a second trip. If its terms stay the same,
   nothing on the permit shows the earlier day.
6. **How long may an earlier email hold up a later one?** After a 554, the later email, with a lower
   limit, waited five minutes for the first one's next try, though NOTES.md says that it "isn't held
   up". A resend to a corrected address waited as long. An email that the relay kept deferring held
   up the next for hours, until the relay took it. `GET /unsent` listed that permit meanwhile.
7. **May an email that's already being sent give the old day?** The relay was slow to answer, and took
   the email five seconds after a move from 3 to 5 March. It gave 3 March, and no other followed.
   NOTES.md says that one sent after a move gives the new day.
8. **Should a permit be issued for a day that has passed?** One for last year's date gets 201. A move
   can't correct that typo, since it gets 409.
9. **Should a repeated `POST /accounts/:id/token` end the token that it first gave?** With the same
   `idempotency-key` it returns a new token, where every other route returns its first reply.

## 7 January 2027, second review, at 00e2569
Two bugs, both in emails. The first can leave a hauler with too high a limit, but it needs a rare
fault. No permit had a wrong limit, and no lost data or leak was found. The last review's bug is
still there, since the code hasn't changed.

### What was tried
It looked where the last review didn't, on the built server, with Postgres and a local TLS relay.
- Upgrades from five older builds, with sent, rejected and waiting emails, and a waiting review.
  Permits, reissues, tokens and idempotency keys were all kept, and the waiting emails went.
- Eight callers on two servers, making about 12,000 calls that included forecasts, rules, cancels
  and new addresses. The database was cut off eleven times, for up to 25 seconds, and each call was
  repeated with its key. No permit was lost or doubled, and all 446 and their last emails matched a
  separate calculation. Only nine of them ended with an expected limit.
- A relay that refuses the connection, TLS, the login, the sender or the recipient, is over its
  quota, hangs up after taking an email, or is slow. A server that's paused while it sends.
- 515,000 permits. A tally that reached 15,000 took under a second, and their reissues about 25
  seconds. Resending them all to one hauler was accepted in a second.
- Restarts with another `TALLY_HOUR` or `TIME_ZONE`, a replaced token on a second server, a zone
  renamed to another's name, markup in names, odd forecasts, and readings from the year 1.

A hosted relay, and a crash of Postgres itself, weren't tried.

### Bugs
**1. An older email, with a higher limit, can arrive after the latest one.**

Input: it's 7 January 2027. North has a fraction of 0.3, 56 days, and a bridge posted at 18,000 kg.
Enter -10 for 20 December and 5 for 2 January, and tally. Issue Ann a permit over it for 60,000 kg
on 20 January, so that an email for 18,000 kg starts to go. Then do either of these.
- **A paused server,** seen in three tries of three. Stop the server with SIGSTOP once it has sent
  `DATA`, and before the relay answers 354. On a second server, lower the bridge to 9,000 kg. After
  about 20 seconds that one has sent both emails. Resume the first. A pause at `MAIL` or `RCPT` did
  no harm.
- **One server, a slow relay and a database outage,** tried once. The relay spends 60 seconds on the
  first email after its final dot, and then takes it. Meanwhile lower the bridge to 9,000 kg, and
  cut the server off from the database for 27 seconds. With no outage, the order was right.

Right answer: Ann's last email gives 9,000 kg. Rule 5 of NOTES.md, which the owner set, says of the
latest email that "an older one never follows it". NOTES.md allows a second copy, but not a late one.

What it did: the relay took emails for 18,000, 9,000 and 18,000 kg, in that order. The last says
"This replaces every earlier issue of the permit", and isn't marked as out of date. It has the same
`Message-ID` as the first, so only a mailbox that hides repeats would spare Ann.

**2. An email that's sent after a route changes can name a structure that isn't on the route.** Its
limit is right. It's like the last review's bug, but needs no move, and warnings have it too.

Input: North is restricted as above, and has two bridges posted at 18,000 kg, Mill and Elk. The
route "Mine road" crosses Mill alone. The relay rejects Ann's address with a 550.
1. Issue Ann a permit for 60,000 kg on 20 January. It's reissued, and the email is rejected.
2. Save the route as "Lake road", crossing Elk alone.
3. Give Ann an address that works.

Right answer: an email that gives the route as Lake road names Elk, or at least doesn't name Mill,
which is no longer on it.

What it did: Ann's only email says "The lowest posted limit is at Mill" and "Route: Lake road". With
a forecast of 5 for 9 January in place of the second reading, her warning says "Route: Lake road"
and "18,000 kg, at Mill".

### For the owner to decide
Each was seen, and may be what you want. Those that could hurt most come first.
1. **Should anyone be told when a zone's readings stop?** With -20 for 10 January, forecast 8 for
   1 March and enter nothing more. On 9 March the hauler gets an all-clear, though nothing said that
   the thaw didn't come. The page says that no restrictions are in force, and `missing_days` is
   empty, since it ends at the last reading.
2. **Should correcting an address resend an email that the relay took for the wrong one?** Nothing
   goes to the new address, and `GET /unsent` doesn't list the permit. So with a relay that takes
   every email and bounces it later, a hauler with a mistyped address never gets that limit.
3. **Should a forecast that starts tomorrow drop today's?** Today was forecast to be the thaw, and a
   new forecast left it out. The next tally sent an all-clear, and the day's reading then cut the
   permit from 60,000 to 18,000 kg.
4. **Should a relay's own fault give up everyone's emails?** While it answered every recipient with
   "550 relay not permitted", each email was given up at its first try. None went once it was
   mended. They stay in `GET /unsent`, and staff have to set each hauler's address again. With
   "550 5.7.1 relaying denied", they all went five minutes later.
5. **How slow may the relay be?** One that took 25 seconds to greet was sent nothing in the two and
   a half minutes that it was watched. The server waits 20 seconds, and README.md doesn't say so.
6. **Should `GET /healthz` fail when the database can't be reached?** It gave 200 while the public
   page gave 503.
