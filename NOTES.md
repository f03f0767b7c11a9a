# Notes

## Open questions
1. **When does a winter begin, and when does thawing start to count?** The spec doesn't say, and
   read literally it would restrict roads after the first autumn frost. For now a winter runs from
   1 July to 30 June. Thawing counts from 1 January, and only once that winter has had some
   freezing. This suits the northern hemisphere only.
2. **What if the mean of two temperatures in tenths isn't a whole tenth?** Sums can't then be both
   exact and in whole tenths. They stay exact: 0.1 and 0.2 give 0.15 degree-days.
3. **Can a winter have two restrictions?** A January thaw could use up the only one, and leave the
   real spring thaw unposted. So if more freezing takes the thawing index back under the fraction,
   and it reaches it again when no restriction is in force, another starts. If it does so *during*
   a restriction, that one still lifts on time, and the agency would have to lengthen the recovery
   period. Should it be extended instead?
4. **Should a permit be reissued for a trip that has passed?** A restriction can start before the
   tally that finds it. The spec says "exactly when", so such a permit is reissued and its hauler
   emailed. The permit shows when that happened.
5. **Should a permit that's already under the posted limit be reissued?** By the same words it is,
   at its own weight.

## Rules that must always hold
1. A zone's freezing and thawing indexes are the exact sums of its days, in date order, whatever
   order they were entered in.
2. A zone's restriction starts on the first day that its thawing index reaches the set fraction of
   its freezing index, and lifts after the set recovery period.
3. My permit is reissued exactly when my travel date falls inside a restriction on a structure
   along my route.
4. A reissued permit never allows more than the posted limit of any restricted structure on its
   route, nor more than it first allowed.
5. I'm emailed each time that my permit is reissued, even if the server or the mail relay goes down.
6. The public page lists the restrictions that are in force today, and no others.
7. Only the agency changes anything, and no other hauler sees my permits.
