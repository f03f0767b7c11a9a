# Notes

## Open questions
None.

## Rules that must always hold
1. A zone's freezing and thawing indexes are the exact sums of its days, in date order, whatever
   order they were entered in.
2. A zone's restriction starts on the first day that its thawing index reaches the set fraction of
   its freezing index. Every day on which it reaches the fraction from under it begins a full
   recovery period of restricted days. No day outside those periods is restricted.

   That holds as of a winter's last tally, by the rule that the zone had then.
3. My permit is reissued exactly when my travel date falls inside a restriction on a structure
   along my route.
4. A reissued permit never allows more than the posted limit of any restricted structure on its
   route, nor more than it first allowed.

   Rules 3 and 4 hold of every saved permit at every moment, but for two cases. A permit that shows
   a `review_at` has its old terms until that review runs. And a trip that had passed when its
   route, or a structure on it, last changed may keep the terms that it had. Even in those cases a
   permit never allows more than it first did.
5. I get one email each time that my permit is reissued, or its expected limit changes, or both at
   once, even if the server or the mail relay goes down. Until my travel day is over, my permit's
   latest email gives its present limit, and any expected limit, and keeps being tried until the
   relay takes it for my present address. No older one is left as my last.
6. The public page lists as in force the restrictions that are in force today, and no others.
   Expected days are in a separate part, below them.
7. Only the agency changes anything, and no other hauler sees my permits. An account has at most
   one token that works.
8. A tally never reissues my permit unless it restricts or frees my travel day in a zone on my
   route. It may warn me, or give me an all-clear.
9. A forecast never changes a winter's indexes, a declared restriction, or what any permit allows.
10. A move never changes my permit's number, route or first weight, or any other permit.
11. A finished trip is never moved, and no trip is moved into the past.
12. Sending an email again never changes what my permit allows, or adds a reissue.

## Other rules
- A winter runs from 1 July to 30 June. Thawing counts from 1 January, and only once that winter has
  had some freezing. This suits the northern hemisphere only.
- A day's degree-days are how far the mean of its high and low is below or above 0 °C. Neither
  index ever falls during a winter.
- Half a tenth is kept exactly, so a low of 0.1 and a high of 0.2 give 0.15 degree-days.
- A day with no reading adds nothing, and doesn't hold up the days after it.
- A reading is refused if its day hasn't come, its low is above its high, or it's outside -95 to 65
  °C.
- A fraction is from 0.001 to 1, and a recovery period is from 1 to 365 days, counting the
  restriction's first day. It lifts at midnight in the agency's time zone.
- If the thawing index has been under the fraction, and reaches it again on a day that the winter's
  restriction covers, that restriction is extended. It keeps its first day, and lifts the recovery
  period after the latest such day, so it can last over 365 days. Staying at or over the fraction
  extends nothing. A thaw on the lifting day or later starts another restriction.
- A late or corrected reading can move or withdraw a restriction, or undo an extension, at the next
  tally. That goes by the zone's present rule, even for an earlier winter.
- A saved rule applies at the next tally to the winter in which it's saved. It also applies to an
  earlier winter that has a restriction in force on the day of saving, either as declared or as the
  saved rule would give it. Other winters are left alone.
- If a rule is replaced before that tally, the last one counts as saved on each of those days. So a
  typo that's corrected in time changes nothing.
- After an upgrade from a build that didn't extend restrictions, each zone's next tally goes as if
  its rule had just been saved.
- A forecast's days run from today to 7 days ahead, in any order, and may have gaps. Each is checked
  like a reading. If one is bad or repeated, nothing is saved.
- A forecast replaces the zone's last from today on, and earlier days stay. But one that has days,
  and none for today, keeps today's too. A forecast day counts until it has a reading, or is over 7
  days past.
- A tally works out the restrictions that the zone's present rule would give if the days that count
  were readings, in the winters that those days fall in. The days which they cover, and the zone's
  declared restrictions don't, are expected. Only a tally changes them, and the daily one does so
  even if nothing was entered.
- The public page lists each run of expected days that hasn't ended, from its first day, even if
  that has passed.
- A permit for today or later has an expected limit if it would allow less than it does now, were
  its zones' expected days restricted too. The figure is what it would then allow. It follows a
  tally, or a change to a structure or a route, as a reissue does, and a permit has it as it's
  issued or moved.
- A permit is for one day. If that day is restricted already, it's reissued as it's issued.
  Otherwise its reissue follows the tally or the change, usually within seconds.
- A moved permit has its new day's terms and expected limit at once. No email confirms a move, but
  if it changes either of those, the hauler gets the usual reissue, warning or all-clear (rule 5).
- A move gets 400 for a bad body, then 404, then 409 for a finished trip, and then 400 for a day
  before today. One to the day that the permit has changes nothing, even if a review is waiting.
- An email that's sent or resent after a move gives the new day. If it was made before the move and
  the permit has a later one, it says that it's out of date, since its limits may be another day's.
- A permit's latest email names the structures that set its limits as sending begins. If the lowest
  doesn't give the email's figure, as while a review waits, it names none. An earlier email, and a
  reissue's record, keep the names that they were made with.
- A permit is reissued again, and its hauler emailed, whenever its limit changes or it stops being
  restricted. So it gets its weight back if a restriction is withdrawn.
- A permit that's already under the posted limit is reissued too, at its own weight.
- A finished trip is reissued too, and its hauler emailed, if a tally restricts or frees its day.
  The permit shows when that happened.
- A change to a structure or a route only reissues permits for today or later.
- A reissue's email adds the expected limit, if there is one. Without a reissue, a new or changed
  expected limit sends a warning, and one that goes sends an all-clear. Nothing is sent if the
  figure stays as it was, even if another structure now sets it.
- No warning or all-clear is made once the travel day has passed. One that was made in time is still
  sent, or resent, after that day.
- Permits are numbered in one series, so the gaps in a hauler's numbers count the others'.
- Canceling a permit deletes it and its reissues, and sends no email.
- An email is retried until the relay takes it or refuses it, and can arrive twice after a crash.
  One that the relay only defers holds up the permit's later emails. So does a relay that turns the
  server itself away, at its greeting or its login or with a 530, which counts as being down.
- A refused email is tried again every five minutes, whatever the refusal says, until the permit has
  a later email of any kind, which doesn't wait. Once the travel day is over, only a refusal that
  might pass, such as a 554, is tried again.
- Setting a hauler's address resends each permit's latest email, of any kind, if that never went. If
  the address differs at all, even in its capitals, a permit for today or later has its latest sent
  there even if that went to the old one. It's unsent until the relay takes it.
- If an older email reaches the relay after the latest, the latest is sent again at once. If the
  relay may have taken one without saying so, that's done 12 minutes after the last such try,
  unless the latest hadn't gone by then. The copy has a new Message-ID, and is unsent until the
  relay takes it.
- A reissue's `emailed_at` is when the relay first took its email, and stays if that's sent again.
