# Notes

## Open questions
- **Who goes short when not everyone can finish?** The spec doesn't say. The plan delivers as many
  pieces as possible, and favors the download with the fewest online hours before it's due, then
  the earliest deadline, then the order of names. So a pupil who calls late can take pieces from
  one who was fully booked. It doesn't try to maximize the number of whole lessons.
- **How does a pupil learn of being moved?** The server can't reach a device that isn't connected.
  It moves as little as it can, and to a later hour where there's a choice, so that the device
  hears of it at its old calling time. A move to an earlier hour only helps a device that asks for
  its plan whenever it's online.

## Rules that always hold
1. If our hours and speeds allow all of us to have our lessons on time, the plan does that.
2. I'm never given a calling time when I've no power, or one that's too late for the lesson.
3. No hour is overbooked, for the school's line or for mine.
4. A piece that I've confirmed stays mine, whatever is replanned and whoever loses power.
5. The piece that I receive is the one that the teacher uploaded.
6. If I'm going to be short, my teacher can see it before class.
7. Nobody else can act as me, and no pupil can act as a teacher.
