# Reviews

## 7 January 2027, at 9db40bb
One small bug, in the words of an email. No wrong limit, lost data or leak was found.

### What was tried
All of it ran on the built server, with Postgres and a local TLS mail relay.
- Odd names, addresses, temperatures, dates, ids and paging. A stranger, another hauler, and repeated
  idempotency keys.
- Moves on a restriction's last day and its lifting day, around midnight in Chicago, and while an
  email was waiting, rejected or being sent.
- The daily tally in the hour that daylight saving skips, and after three days with the server down.
- Eight callers making about 4,000 mixed changes on two servers, with three kills. All 227 permits
  and their last emails then matched a separate calculation.
- 150 refused or deferred emails among 300 good ones, which still went in seconds.
- 60,000 permits, on routes of up to 201 structures. No timed request took a second.
- Ten hand-written changes that break the database's rules. Each was refused.

### Bugs
**1. An email that's sent after a move can name a structure that isn't restricted on its travel date.**
Its limit is right.

Input: it's 3 March 2027. North has 5 days and South has 56. Each has a fraction of 0.3, a reading of
-20 for 10 January, and a bridge posted at 18,000 kg: Mill in North and Elk in South. One route
crosses both. The relay rejects Ann's address with a 550.
1. Enter 6 for 1 March in North, and tally. Mill is restricted through 5 March.
2. Issue Ann a permit for 60,000 kg on 4 March. It's reissued at 18,000 kg, and the email is rejected.
3. Enter 6 for 3 March in South, and tally. Elk is restricted through 27 April.
4. Move the permit to 20 March, and give Ann an address that works.

Right answer: an email for 20 March names Elk, or at least doesn't name Mill. The ticket says that a
moved permit is "for the new day alone, wherever it's shown", and README.md said that the structure
which a reissue names is restricted that day.

What it did: Ann's only email says "The lowest posted limit is at Mill" and "Travel date:
2027-03-20". It isn't marked as out of date, and the public page says that Mill's restriction ends
with 5 March.

### For the owner to decide
Each was seen, and may be what you want. Those that could hurt most come first.
1. **Should a spring thaw be restricted if the index never fell back under the fraction?** With 0.3
   and 56 days, enter -10 for 20 December, 10 for 2 January, -1 for 10 to 29 January, and 8 for 10 to
   18 March. The only restriction lifts on 27 February, so trucks have full weight in the March thaw.
2. **Should a hauler be told of a canceled permit?** No email goes, and the permit and its reissues
   are deleted. A hauler who holds the paperwork may still drive.
3. **Should correcting an old winter use today's rule?** A zone's fraction went from 0.3 to 0.5 in
   January 2028. Entering a 2027 reading again, unchanged, then withdrew that spring's restriction.
   A trip from March 2027 went from 9,000 to 60,000 kg, and its hauler was emailed.
4. **Should a finished trip get a limit that was set after it?** A bridge went from 18,000 to 5,000 kg
   two days after a trip. A late reading then restricted that day, and the trip was reissued at
   5,000 kg.
5. **Should a move on the travel day leave a record?** A permit for today can be moved at 23:59, when
   the truck may have crossed, and is then good for a second trip. If its terms stay the same,
   nothing on the permit shows the earlier day.
6. **How long may an earlier email hold up a later one?** After a 554, the later email, with a lower
   limit, waited five minutes for the first one's next try, though NOTES.md says that it "isn't held
   up". A resend to a corrected address waited as long. An email that the relay kept deferring held
   up the next for hours, until the relay took it. `GET /unsent` listed that permit meanwhile.
7. **May an email that's already being sent give the old day?** The relay was slow to answer, and took
   the email five seconds after a move from 3 to 5 March. It gave 3 March, and no other followed.
   NOTES.md says that one sent after a move gives the new day.
8. **Should a permit be issued for a day that has passed?** One for last year's date gets 201. A move
   can't correct that typo, since it gets 409.
9. **Should a repeated `POST /accounts/:id/token` end the token that it first gave?** With the same
   `idempotency-key` it returns a new token, where every other route returns its first reply.
