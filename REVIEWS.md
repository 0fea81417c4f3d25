# Reviews

## 2027-01-07, at 968dffb

**No bug found.**

### For the owner to decide
README.md or NOTES.md names each of these gaps. Each was tried, and could hurt a pupil. The worst come
first. Unless it says otherwise, a case starts at 06:00, and `maths` has 4 pieces and is due at 10:00.

1. **A pupil's own hopeless lesson can keep her from mending another.** `film` has 30 pieces and is due
   at 12:00. `olia` calls for both at speed 4, from 06:00 to 12:00, and fetches `maths`. Every five
   minutes until class, `AGAIN maths 0` answers `ERR busy`, though the school's capacity is 1,000. So she
   ends with neither lesson. NOTES.md's open question says that a teacher can make room, but here
   `CAPACITY 100000` doesn't help, since it's her own line that's full. Another pupil's hopeless `film`
   blocks her too, at a capacity of 4. Should `AGAIN` outrank a hopeless download?
2. **`AGAIN` is refused a last chance that a new download would get.** The capacity is 4. `petro` is
   online from 06:00 to 08:00 for `maths`, and `anna` from 07:00 to 20:00 for 4 pieces due at 20:00.
   `olia` has only this hour to mend the one piece of `sums`, due at 07:00, and gets `ERR busy`. `ivan`
   then calls for that piece in that hour and is booked, as `petro` and `anna` each move a piece on by an
   hour. Should `AGAIN` make such a chain of moves?
3. **A teacher can't see a pupil whose `AGAIN` is refused.** In 1 and 2, `SHORT lesson` lists nobody in
   the last hour before class, since the spoiled piece stays confirmed. Should it show her?
4. **One damaged byte on the server's disk stops a pupil's other lessons, unseen.** With a bit flipped in
   piece 1 of `maths`, each `GET` after piece 0 hung up, and the pupil got none of his other lesson.
   Hours before class, `SHORT maths` listed nobody, and only the log said why. `DROP maths` hung up too,
   but let the other lesson through. The log also warns that writes of pieces will stop, which README.md
   doesn't mention, though a further 150 MiB still uploaded. Restoring the file let `DROP` finish.
5. **One device can slow the whole school with `GOT`.** With 2,000 pupils, one that kept confirming
   pieces from a friend took another's usual wait for `PLAN` from 1 ms to 1 s. Should that be limited?
6. **A late caller can cost two pupils their lesson.** The capacity and all speeds are 2. `olia` (06:00 to
   08:00) and `petro` (08:00 to 10:00) are fully booked for `maths`. Once `anna` (07:00 to 09:00) calls,
   both are short by 2.
7. **A clock that ran fast hides a shortage.** The capacity is 4, and 4 pieces are sent while the clock
   wrongly says 09:00. Back at 06:00, `petro` is booked for 09:00 with `short 0`. At 09:00 he's `short 4`.
8. **A device that stops asking for a lesson drops out of `SHORT`,** unless the lesson is assigned.

### What was tried
- **The built server.** `AGAIN` with edge and malformed indexes, odd names, and pieces that look like
  requests; from a stranger, a teacher and a replaced token; before a call, in a cut and in an hour that
  was left out; and after a restart, `DROP` and `REMOVE`. Of 300 on 30 connections, exactly 120 were sent.
- **Its data.** Each file cut short, the journal replaced while in use, a folder reached through a link,
  and a second server on the same folder. It kept what was confirmed, or else refused to start or to save.
- **The largest sizes.** With 2,000 pupils and 200 lessons each, three patterns of power and six
  capacities, a plan took at most 2 s. `AGAIN` brought the last piece of a 1 GiB lesson.
- **A simulated clock.** The limit of 120 as its hour ends, and cases 1 to 3, 6 and 7 above.
- **A copy whose hours last 12 s.** Thirty devices fetched, lost and asked again at once for 20 such
  hours, through 17 kills and changes to cuts, capacities and groups. There was no panic, wrong byte or
  lost confirmation, and no plan was out of order or over a speed.

## 2027-01-08, at c430435

**Two small bugs.** Each breaks a rule of README.md or NOTES.md, and neither a promise of SPEC.md. Every
case below was seen on the built server. Unless it says otherwise, a case starts at 00:00, the capacity
and all speeds are 4, and each lesson has 4 pieces.

### Bugs
1. **A later deadline can beat an earlier one, if both are over 14 days away.** `maths` is due in 15
   days, and `art` in 30. `olia` calls for `maths`, and then `anna` for `art`, each online from 07:00 to
   08:00.
   - **Right:** `olia` keeps her booking. Each has one hour, so "Who goes short" favors the earliest
     deadline before it looks at names. She does keep it if they're due in 12 and 13 days.
   - **Seen:** `anna` gets all four places, and `olia` has `lesson maths confirmed 0 planned 0 short 4`.
2. **A booking that's in nobody's way is moved to an earlier hour.** `maths` is due at 08:00, and `art` at
   12:00. `olia` calls for `art` from 11:00 to 12:00, and then for both from 07:00 to 12:00. She has `maths`
   at 07:00 and `art` at 11:00. `anna` calls for `maths` from 07:00 to 08:00, and rightly wins that hour.
   - **Right:** `art` stays at 11:00, which nobody else wants. NOTES.md says that a plan moves as little
     as it can, and that a booking isn't brought forward just because room opens up.
   - **Seen:** `olia`'s `art` is now at 08:00, an hour that she was never given.
   - **It also moves a pupil whom a change needn't touch.** Three call for `art`. `anna` lists the hours
     07, 10 and 11, and gets 07. `ivan` lists 08, 09 and 10, and gets 08. `olia`, of another town, lists 07
     and 09, and gets 09. The first two's town is then cut from 07:00 to 09:00. Moving `anna` to 11 and
     `ivan` to 10 would do. The plan moves all three: `anna` to 10, `ivan` to 09, and `olia` back to 07.

### For the owner to decide
These follow the written rules, but could hurt a user. They're besides the last review's, worst first.

1. **A hopeless lesson pushes a pupil's other one into her last hour.** The capacity is 1,000. `film` has
   400 pieces, and it and `maths` are due at 02:00. `olia` calls for both at speed 100, until 02:00. She's
   sent 100 pieces of `film` and told to wait, with 96 more to come before `maths`. A cut is then declared
   from 01:00, and she has neither. You've settled this order, but README.md says that only a "few pieces"
   come first. Should it hold when they're nearly all of her time?
2. **A lesson for next week can cost another pupil today's.** `olia` is fully booked from 07:00 to 09:00
   for 8 pieces that are due at 09:00. `petro` calls for a lesson that's due in 10 days, and lists only
   07:00 to 08:00, as a device might that knows only today's cuts. He takes the hour, and she's short by
   4. Should days that a device hasn't listed yet count as outages when it's ranked?
3. **A pupil can lack a lesson and be in neither `SHORT`.** NOTES.md suggests removing a pupil and
   enrolling her again, to have her pieces planned afresh. That takes her out of her groups, and in the
   last hour before her class's lesson, both reports were empty. A device that asks for `Maths` in place
   of an unassigned `maths` isn't in `SHORT maths` either.
4. **A cut misses a town that looks the same.** `CUTS` left out pupils whose town was typed with `` ` ``
   or `‘` for its apostrophe, or with `ї` as two characters. The one who then called was booked in the cut.
5. **A teacher's bulk changes are slow in a large school.** With 2,000 pupils, each took half a second,
   though nothing was left to plan. 200 of `REMOVE` took 97 s, and 100 of `CUTS` that changed nothing, 51 s.

### What was tried
- **59,000 plans of small random schools,** against a separate minimum-cost flow. In 147, the wrong pupil
  went short, always by bug 1. In 162, more pieces were put in new hours than had to be, as in bug 2.
- **The real clock.** 24 devices fetched at exactly their stated speeds for the last half hour before
  class, on a line with no spare place. All finished, and none was told to wait or left short.
- **A teacher's input.** Odd hours, numbers and names; overlong lines; a `DROP` line cut short; uploads
  that were cut, sent without waiting, or overtaken by a `DROP`; and signing in after 300 wrong tokens.
- **Older data.** What 86a6767 and 79bebaa saved, with an unfinished upload and a piece on its way, opened
  and carried on. Both refused data with groups, and left it whole.
- **The disk.** Writes that failed and then worked again, kills during `DROP`, and six rounds of uploading
  and dropping 100 MiB, over which the folder stayed at about 280 MiB.
- **Other large shapes.** 2,000 devices downloading at once; 10,000 assigned lessons; 31 connections that
  never read their `LESSONS`; and seven patterns of power with lessons of up to 4,000 pieces, where a plan
  took at most 3 s.
