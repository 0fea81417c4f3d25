# Notes

## Open questions
- **Who goes short when not everyone can finish?** The spec doesn't say. The plan delivers as many
  pieces as possible, and favors the download with the fewest usable hours before it's due, then
  the earliest deadline, then the order of names. So a pupil who calls late can take pieces from
  one who was fully booked. It doesn't try to maximize the number of whole lessons.
- **How does a pupil learn of being moved?** The server can't reach a device that isn't connected.
  It moves as little as it can, and to a later hour where there's a choice, so that the device
  hears of it at its old calling time. A move to an earlier hour only helps a device that asks for
  its plan whenever it's online.
- **Should teachers assign lessons?** The spec has each device state what it requires. So a pupil
  whose device has called, but never asked for a lesson, isn't shown as short of it. `PUPILS` shows
  when each last called.
- **Are whole hours fine enough?** A lesson for a class at 08:30 has to be due at 08:00, and a device
  with power for half of an hour has to leave that hour out, or state a lower speed.

## Rules that always hold
1. If our hours and speeds allow all of us to have our lessons on time, the plan does that.
2. I'm never given a calling time when I've no power, or one that's too late for the lesson.
3. No hour is overbooked, for the school's line or for mine.
4. A piece that I've confirmed stays mine, whatever is replanned and whoever loses power.
5. The piece that I receive is the one that the teacher uploaded.
6. If I'm going to be short, my teacher can see it before class.
7. Nobody else can act as me, and no pupil can act as a teacher.

## Other rules
- A lesson's last piece counts as a whole one against speeds and capacities, however short it is.
- The current hour shrinks every five minutes, to the share of each speed and capacity that still
  fits in it. So a pupil who is late loses places, and is replanned or shown as short, within the hour.
- New pieces take the earliest free hours. A booking isn't brought forward just because room opens up.
- A town's cuts override what its devices say.
- A lesson is planned only once it's wholly uploaded. Until then, those who need it show as short.
- Nothing is served once a lesson is due. To let pupils catch up, a teacher moves its hour.
- A piece that's sent uses up its place, even if it's lost. It gets another place when the device
  asks again without confirming it, or after five to ten minutes.
- `GOT` works at any time, for the next piece of any uploaded lesson, even one got from a friend.
- `missed` counts the calling times that ended with nothing fetched, since the pupil last fetched.
- Confirmed pieces are forgotten only with their pupil or their lesson. For a device that has lost
  its files, remove the pupil and enroll them again.
- If a `DROP` is cut short, the lesson isn't served, and its name is taken until `DROP` is repeated.
- A device may have 32 connections. In an hour, it may `CALL` 120 times, and `GET` 120 times without
  having confirmed its last piece. Past a limit it gets `ERR busy`. A new token starts afresh.
- A connection is closed after ten idle minutes.
- There may be cuts on record for 10,000 towns, and a line may take 32 KiB.
- Every teacher may do everything, and any pupil may ask for any lesson.
