# Reviews

## 2027-01-07, at 968dffb

**No bug found.**

### For the owner to decide
README.md or NOTES.md names each of these gaps. Each was tried, and could hurt a pupil. The worst come
first. Unless it says otherwise, a case starts at 06:00, and `maths` has 4 pieces and is due at 10:00.

1. **A pupil's own hopeless lesson can keep her from mending another.** `film` has 30 pieces and is due
   at 12:00. `olia` calls for both at speed 4, from 06:00 to 12:00, and fetches `maths`. Every five
   minutes until class, `AGAIN maths 0` answers `ERR busy`, though the school's capacity is 1,000. So she
   ends with neither lesson. NOTES.md's open question says that a teacher can make room, but here
   `CAPACITY 100000` doesn't help, since it's her own line that's full. Another pupil's hopeless `film`
   blocks her too, at a capacity of 4. Should `AGAIN` outrank a hopeless download?
2. **`AGAIN` is refused a last chance that a new download would get.** The capacity is 4. `petro` is
   online from 06:00 to 08:00 for `maths`, and `anna` from 07:00 to 20:00 for 4 pieces due at 20:00.
   `olia` has only this hour to mend the one piece of `sums`, due at 07:00, and gets `ERR busy`. `ivan`
   then calls for that piece in that hour and is booked, as `petro` and `anna` each move a piece on by an
   hour. Should `AGAIN` make such a chain of moves?
3. **A teacher can't see a pupil whose `AGAIN` is refused.** In 1 and 2, `SHORT lesson` lists nobody in
   the last hour before class, since the spoiled piece stays confirmed. Should it show her?
4. **One damaged byte on the server's disk stops a pupil's other lessons, unseen.** With a bit flipped in
   piece 1 of `maths`, each `GET` after piece 0 hung up, and the pupil got none of his other lesson.
   Hours before class, `SHORT maths` listed nobody, and only the log said why. `DROP maths` hung up too,
   but let the other lesson through. The log also warns that writes of pieces will stop, which README.md
   doesn't mention, though a further 150 MiB still uploaded. Restoring the file let `DROP` finish.
5. **One device can slow the whole school with `GOT`.** With 2,000 pupils, one that kept confirming
   pieces from a friend took another's usual wait for `PLAN` from 1 ms to 1 s. Should that be limited?
6. **A late caller can cost two pupils their lesson.** The capacity and all speeds are 2. `olia` (06:00 to
   08:00) and `petro` (08:00 to 10:00) are fully booked for `maths`. Once `anna` (07:00 to 09:00) calls,
   both are short by 2.
7. **A clock that ran fast hides a shortage.** The capacity is 4, and 4 pieces are sent while the clock
   wrongly says 09:00. Back at 06:00, `petro` is booked for 09:00 with `short 0`. At 09:00 he's `short 4`.
8. **A device that stops asking for a lesson drops out of `SHORT`,** unless the lesson is assigned.

### What was tried
- **The built server.** `AGAIN` with edge and malformed indexes, odd names, and pieces that look like
  requests; from a stranger, a teacher and a replaced token; before a call, in a cut and in an hour that
  was left out; and after a restart, `DROP` and `REMOVE`. Of 300 on 30 connections, exactly 120 were sent.
- **Its data.** Each file cut short, the journal replaced while in use, a folder reached through a link,
  and a second server on the same folder. It kept what was confirmed, or else refused to start or to save.
- **The largest sizes.** With 2,000 pupils and 200 lessons each, three patterns of power and six
  capacities, a plan took at most 2 s. `AGAIN` brought the last piece of a 1 GiB lesson.
- **A simulated clock.** The limit of 120 as its hour ends, and cases 1 to 3, 6 and 7 above.
- **A copy whose hours last 12 s.** Thirty devices fetched, lost and asked again at once for 20 such
  hours, through 17 kills and changes to cuts, capacities and groups. There was no panic, wrong byte or
  lost confirmation, and no plan was out of order or over a speed.
