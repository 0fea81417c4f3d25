# Notes

## Open questions
None.

## Rules that always hold
1. If our hours and speeds allow all of us to have our lessons on time, the plan does that.
2. I'm never given a calling time when I've no power, or one that's too late for the lesson. I'm
   never booked or served during my town's cut, whatever my device says. That holds in upper or lower
   case, and whichever of the three apostrophes `'`, `’` and `ʼ` was typed in the town's name.
3. No hour is overbooked, for the school's line or for mine.
4. A piece that I've confirmed stays mine, whatever is replanned, whoever loses power, and however
   groups and assignments change. Asking again never changes how many I've confirmed.
5. The piece that I receive is the one that the teacher uploaded. If I ask for it again, I get the
   very one that I confirmed.
6. If I'm going to be short, my teacher can see it before class. Throughout the last hour before
   class, my teacher sees me if I haven't confirmed all of a lesson that I asked for, or of one
   that's assigned to me, even if I've never called.
7. Nobody else can act as me, and no pupil can act as a teacher or change a group or an assignment.
8. Unless my download is hopeless, it never goes short for one that's hopeless or due later, or for a
   piece that's sent again. Which are hopeless is judged each time that a plan is made.
9. A lesson that's assigned to me is planned as if I'd asked for it, whatever my device asks for.
10. A new plan moves no more pieces than it has to. For each pupil and hour, count the pieces beyond
    those that the last plan left there, of whatever lesson. No plan with the same shares has fewer.

## Other rules
- A lesson's last piece counts as a whole one against speeds and capacities, however short it is.
- The current hour shrinks every five minutes, to the share of each speed and capacity that still
  fits in it. So a pupil who is late loses places, and is replanned or shown as short, within the hour.
- These settle ties under rule 10. New pieces take the earliest free hours, and so does a pupil who
  loses an hour to a cut or a lower capacity. One who makes way for another goes to a later hour where
  that takes no more moves.
- If older data has timetables under several spellings of a town, all their cuts hold until its next
  `CUTS`. Until then, each counts toward the limit on towns.
- A restart calls for a new plan, since the saved one may be an earlier release's. If the disk is
  too full to record that, the saved plan lasts out its five minutes, but nothing is sent during a cut.
- A lesson is planned only once it's wholly uploaded. Until then, those who need it show as short.
- Nothing is served once a lesson is due. To let pupils catch up, a teacher moves its hour.
- A piece from `GET` uses up its place, even if it's lost. It gets another place when the device
  repeats `GET` without confirming it, or after five to ten minutes.
- `GOT` works at any time, for the next piece of any uploaded lesson, even one got from a friend.
- The piece that `AGAIN` puts off is its pupil's last in this hour that isn't hopeless. The first pupil
  who has one that can go is chosen, then that piece's hour, and only then whose hopeless place it
  takes. That's the asker's or else the first by name, of those that leave room on its pupil's line.
- A pupil's pieces keep their order when one is put off. If it passes hours with their other lessons,
  those each slip by one place, and the last takes the new one.
- `AGAIN` goes by which downloads the last plan judged hopeless. The next plan ranks those afresh, so
  a place that one of them gave up may then be taken from another instead.
- Confirmed pieces are forgotten only with their pupil or their lesson. A device that has lost some
  fetches them with `AGAIN`. To have them all planned afresh, remove the pupil and enroll them again.
  The pupil then loses their groups, and the lessons assigned to those, until `GROUP` puts them back.
- If a `DROP` is cut short, the lesson isn't served, and its name is taken until `DROP` is repeated.
  Its assignments have already ended, and `ASSIGN` answers `ERR missing`.
- A lesson whose groups are all empty still has groups, so nobody is listed as `silent` for it.
- A request that names something unknown gets `ERR missing`, even if it would also pass a limit.
- If the clock is set back, a pupil may have over 100 assigned lessons that aren't yet due. All are
  planned, and only a request that would give that pupil another gets `ERR full`.
- A connection is closed after ten idle minutes.
- There may be cuts on record for 10,000 towns, and a line may take 32 KiB. A `GROUP` line may take
  128 KiB, which is enough to name every pupil.
- Every teacher may do everything, and any pupil may ask for any lesson.
