# Notes

## Open questions
None.

## Rules that must always hold
1. A zone's freezing and thawing indexes are the exact sums of its days, in date order, whatever
   order they were entered in.
2. A zone's restriction starts on the first day that its thawing index reaches the set fraction of
   its freezing index. Every day on which it reaches the fraction from under it begins a full
   recovery period of restricted days. No day outside those periods is restricted.

   That holds as of a winter's last tally, by the rule that the zone had then.
3. My permit is reissued exactly when my travel date falls inside a restriction on a structure
   along my route.
4. A reissued permit never allows more than the posted limit of any restricted structure on its
   route, nor more than it first allowed.

   Rules 3 and 4 hold of every saved permit at every moment, but for two cases. A permit that shows
   a `review_at` has its old terms until that review runs. And a trip that had passed when its
   route, or a structure on it, last changed may keep the terms that it had. Even in those cases a
   permit never allows more than it first did.
5. I get one email each time that my permit is reissued, or its expected limit changes, or both at
   once, even if the server or the mail relay goes down. Until my travel day is over, my permit's
   latest email gives its present limit, and any expected limit, and keeps being tried until the
   relay takes it for my present address. No older one is left as my last. Sending an email again
   never changes what my permit allows, or adds a reissue.
6. The public page lists as in force the restrictions that are in force today, and no others.
   Expected days are in a separate part, below them.
7. Only the agency changes anything, and no other hauler sees my permits. An account has at most
   one token that works.
8. A tally never reissues my permit unless it restricts or frees my travel day in a zone on my
   route. It may warn me, or give me an all-clear.
9. A forecast never changes a winter's indexes, a declared restriction, or what any permit allows.
10. A move never changes my permit's number, route or first weight, or any other permit. A finished
    trip is never moved, and no trip is moved into the past.

## Other rules

### Readings and restrictions
- A winter runs from 1 July to 30 June. Thawing counts from 1 January, and only once that winter has
  had some freezing. This suits the northern hemisphere only.
- A day's degree-days are how far the mean of its high and low is below or above 0 °C. Half a tenth
  is kept, so a low of 0.1 and a high of 0.2 give 0.15. Neither index ever falls during a winter.
- A day with no reading adds nothing, and doesn't hold up the days after it. It's only listed as
  missing if it's between two of that winter's readings, so nobody is told when readings stop.
- A reading is refused if its day hasn't come, its low is above its high, or it's outside -95 to 65
  °C.
- A fraction is from 0.001 to 1, and a recovery period is from 1 to 365 days, counting the
  restriction's first day. It lifts at midnight in the agency's time zone.
- If the thawing index has been under the fraction, and reaches it again on a day that the winter's
  restriction covers, that restriction is extended. It keeps its first day, and lifts the recovery
  period after the latest such day, so it can last over 365 days. A thaw on the lifting day or later
  starts another restriction.
- A late or corrected reading can move or withdraw a restriction, or undo an extension, at the next
  tally. That goes by the zone's present rule, even for an earlier winter.
- A saved rule applies at the next tally to the winter in which it's saved. It only applies to an
  earlier winter if that has a restriction in force on the day of saving, either as declared or as
  the saved rule would give it. If it's replaced before that tally, the last rule counts as saved on
  each of those days, so a typo that's corrected in time changes nothing.

### Forecasts
- A forecast's days may be in any order, and may have gaps. Each has its temperatures checked like a
  reading's. If one is bad or repeated, nothing is saved.
- A forecast day counts until it has a reading, or is over 7 days past.
- A tally works out the restrictions that the zone's present rule would give if the days that count
  were readings, in the winters that those days fall in. The days which they cover, and the zone's
  declared restrictions don't, are expected. Only a tally changes them, and the daily one does so
  even if nothing was entered.
- The public page lists each run of expected days that hasn't ended, from its first day, even if
  that has passed.

### Permits
- A permit has its day's terms and expected limit as soon as it's issued or moved, so it may be
  reissued at once. After a tally, or a change to a structure or a route, both follow later, usually
  within seconds.
- A permit is reissued whenever its terms change. So one that's already under the posted limit is
  reissued at its own weight, and one whose restriction is withdrawn gets its weight back.
- A permit may be issued for a day that has passed. It's then a finished trip, so a move can't
  correct a mistyped year.
- A finished trip keeps its terms when a structure or a route changes. It's reissued, and its hauler
  emailed, only if a tally restricts or frees its day. That goes by the present structures and
  route, which may have been set after the trip, since the old ones aren't kept. No warning or
  all-clear is made for it, though one that was made in time is still sent, or resent.
- A permit can be moved until its travel day is over, even if the truck has crossed, and nothing
  records the earlier day. A move to the day that it has changes nothing, even if a review is
  waiting.
- A move gets 400 for a bad body, then 404, then 409 for a finished trip, and then 400 for a day
  before today.
- Canceling a permit deletes it and its reissues, and sends no email.

### Emails
- A reissue's email adds the expected limit, if there is one. Nothing is sent while the figures stay
  as they were, even if another structure now sets one.
- A permit's latest email names the structures that set its limits as sending begins, or the first
  by name of a tie. If the lowest doesn't give the email's figure, as while a review waits, it names
  none. An earlier email, and a reissue's record, keep the names that they were made with.
- An email that's sent after a move gives the new day. If it was made before the move and the permit
  has a later one, it says that it's out of date, since its limits may be another day's.
- A permit's emails go in order, and one can arrive twice after a crash. Each is tried until the
  relay takes or refuses it, so one that's only deferred holds up the later ones. So does a relay
  that turns the server itself away, at its greeting or its login or with a 530.
- After that, only a permit's latest email, of any kind, is sent again. It's unsent until the relay
  takes it.
  - If it was refused, it's tried every five minutes, whatever the refusal says. A later email ends
    those tries, and doesn't wait for them. Once the travel day is over, only a refusal that might
    pass, such as a 554, is tried again.
  - If its hauler's address is saved, it's sent if it never went. If the address differs at all,
    even in its capitals, and the trip is for today or later, it's sent with a new Message-ID even
    if it went to the old one.
  - If an older email reaches the relay after it, it's sent at once with a new Message-ID. If the
    relay may have taken an older one without saying so, that's done 12 minutes after the last such
    try, unless the latest hadn't gone by then.
