# Lessons Between Power Cuts

This is a TCP server for a school whose pupils live in towns with different power cuts, and whose own
line can send only so much in an hour. It decides when each pupil should download their lessons, so
that everyone has them before class if that's possible. It moves flexible pupils aside for those with
only one chance, serves the lessons at the times that it handed out, and shows teachers who will be
short. The school supplies the programs that its teachers and devices use to talk to it.

## Running it
In bash, build the server, make a token for a teacher, and start it with a new folder for its data:

    stet build
    export TEACHER_TOKENS="iryna:$(od -An -N16 -tx1 /dev/urandom | tr -d ' ')"
    tmp/main --listen 127.0.0.1:7000 --data data &

Once it prints `listening on 127.0.0.1:7000`, go on in the same shell. Here the school can send just
one piece of a lesson in an hour, and two pupils need a lesson of one piece:

    hour() { date -u -d "$1 hours" +%Y-%m-%dT%HZ; }
    talk() { exec 3<>/dev/tcp/127.0.0.1/7000; printf '%s\n' "$@" >&3; timeout 1 cat <&3; exec 3>&-; echo; }
    teacher() { talk "TEACHER ${TEACHER_TOKENS#*:}" "$@"; }
    enroll() { teacher "ENROLL $1 $2" | sed -n "s/^OK /PUPIL $1 /p"; }
    hash=$(echo 2+2=4 | sha256sum | cut -c-64)
    petro=$(enroll Петро Львів)
    oksana=$(enroll Оксана Суми)

    teacher "CAPACITY 1" "LESSON maths 6 $hash $(hour 24)" "PUT maths 0 6" "2+2=4"
    talk "$petro" "CALL 500 maths $(hour 0)/$(hour 3)"
    talk "$oksana" "CALL 500 maths $(hour 0)/$(hour 1)" GET "GOT maths 0 $hash"
    talk "$petro" GET
    teacher "CUTS Львів $(hour 1)/$(hour 3)" "SHORT maths"

Each of the last five lines prints one of these paragraphs, which begin with the `OK` for signing in.
Your hours will differ, as these are from 09:00 UTC on 2027-03-01.

    OK
    OK
    OK 0
    OK 1

    OK
    OK 2
    call 2027-03-01T09Z maths 1
    lesson maths confirmed 0 planned 1 short 0

    OK
    OK 2
    call 2027-03-01T09Z maths 1
    lesson maths confirmed 0 planned 1 short 0
    PIECE maths 0 6 e55678178b301a2ab5bd5b6e6301af88a0e614d261e21cf952d2b9857c085a6d
    2+2=4
    OK 1

    OK
    WAIT 2027-03-01T10Z

    OK
    OK 1
    OK 1
    Петро confirmed 0 planned 0 short 1 missed 0

The teacher uploads the lesson, and Petro is given the current hour. Oksana has no other, so she takes
it and downloads the lesson, and he's moved to the next. When a cut takes away his other hours, the
teacher sees that he'll be short. To stop the server, run `kill $!`.

Nothing is encrypted, so across the internet, put it behind a TLS tunnel or a VPN.

## How it plans
A pupil's device **calls** to say when it expects to be online, how fast it is and which lessons it
wants. Teachers can assign more to groups of pupils. The server then makes a **plan** for the next 14
days, and makes another when anything changes or a time is missed.

- Lessons are sent in **pieces** of 64 KiB, and a device **confirms** each one once it has saved it.
- A device's **speed** and the school's **capacity** are in pieces an hour. 1 Mbit/s is about 6,800.
- A **place** is room for one piece in one hour. A **calling time**, or appointment, is an hour in which
  a pupil has places for a lesson. A pupil is **short** by the pieces that the plan has no place for.
- A **download** is what one pupil still needs of one lesson. It's **hopeless** if it couldn't be
  finished in time even as the school's only one.
- In a teacher's reports, **`missed`** counts the hours in which the pupil had a calling time and fetched
  nothing, since they last fetched a piece. It goes by the last plan that was made, even if the lesson
  has since come from a friend.

## Who goes short
When not everyone can finish, the plan delivers as many pieces as possible. It favors the download
with the earliest deadline, however far off, then the one with the fewest hours before it's due in which
both the pupil and the school can work, then the order of names.

A day that a device hasn't listed still counts as an outage. So if it lists only today for next week's
lesson, and an earlier lesson needs those hours, its pupil shows as short until it lists more.

Hopeless downloads rank after all others, a pupil's own included, and get whatever is left in the same
order. This doesn't promise the most whole lessons possible: a pupil who calls late can still take
pieces from one who was fully booked, and two downloads that could each be finished alone may both end
up short.

Hopeless downloads are judged when a plan is made. One that turns hopeless as other pieces are sent
keeps its places until the next plan, for five minutes at most.

Each of a pupil's places, from the earliest on, goes to the first of their downloads that leaves all
their booked pieces in time. Those that aren't hopeless come first, and then it's by deadline and name.
So a hopeless piece goes ahead of another only if it would otherwise be late. `PLAN` lists calling times
in that order, and `GET` follows it.

## The protocol
A request is one line of UTF-8 words. The reply is `OK …` or `ERR word` (src/rejection.stet explains
the words), and a listing is `OK n` and then n lines. The first line has to be `TEACHER token` or
`PUPIL name token`.

- An **hour** is `2027-03-01T09Z` or `2027-03-01T11+02`. Replies are in UTC.
- A **span** is `hour/hour`, without the second hour. It may reach up to 14 days ahead.
- A **list** has commas and no spaces, or is `-` if it's empty. A **hash** is SHA-256, in hex.
- A **town** is the same in upper or lower case, letter by letter in any alphabet, and with any of the
  apostrophes `'`, `’` and `ʼ`. Any other difference makes another town, such as a missing apostrophe,
  a Latin `C` for a Cyrillic `С`, `SS` for `ß`, or an accent that's typed as a character of its own. So
  check the count that `CUTS` gives. Turkish `ı` and `İ` count as `i`, so two towns that differ only by
  that dot share a timetable. Pupils', groups' and lessons' names are matched exactly.

The server hangs up after a rejected first line, `ERR unknown`, `ERR denied` or `ERR down`. After
`ERR down` or no reply, the request may or may not have been saved, and it's safe to send it again.

### Devices
| A device sends | The reply |
|-|-|
| `CALL speed lessons spans` | Its plan. This replaces its last call, and any hour that's left out is an outage |
| `PLAN` | A listing of `call hour lesson pieces`, and then `lesson name confirmed n planned n short n` or `lesson name unknown` |
| `GET` | `PIECE lesson index size hash` and the bytes, or `WAIT hour`, or `WAIT -` if nothing is booked |
| `GOT lesson index hash` | `OK n`, the pieces now confirmed. Send the hash of what was saved, before the next `GET` |
| `AGAIN lesson index` | `PIECE lesson index size hash` and the bytes, for a piece that this pupil has confirmed |
| `LESSONS` | A listing of `name size hash due hour stored n/n` |

Whenever a device comes online, it should send `GOT` for any piece that it saved but didn't confirm,
then `CALL`, and then `GET` and `GOT` until it's told to wait. It may be moved at any time, even to
an earlier hour, and the server can't reach it to say so. So it should also try `GET` every few
minutes while it has power, and after `ERR busy`.

### Spoiled pieces
If a piece that it has confirmed turns out to be **spoiled**, a device should send `AGAIN` for it,
check the bytes against the hash, and save them. To find such pieces after a cut, it can keep the hash
that it confirmed for each. `AGAIN` needs no calling time and no `GOT`, and works even if the piece came
from a friend or the lesson is no longer needed. The piece stays confirmed, one from `GET` stays on its
way, and for `missed` it counts as a fetch. A refusal is the first of these that applies, and leaves
the connection open:

- `ERR missing`: the lesson is unknown, isn't wholly uploaded, or is already due.
- `ERR bad`: the lesson has no such piece.
- `ERR order`: the pupil hasn't confirmed that piece, so it has to come by `GET`.
- `ERR busy`: try again in a few minutes. The device's last `CALL` has to list this hour, even if it
  asks for no lessons. Its town mustn't have a cut, it has to be within its limit on lost pieces, and
  both its line and the school's need a place.

`AGAIN` takes the first of these that frees a place on both lines:
1. A spare place, or else one whose piece can be put off, to the earliest later hour that has room and
   is in time.
2. A hopeless download's place in this hour.
3. One whose piece can be put off into a hopeless download's place, in the earliest later hour that
   suits that piece.

Each is tried for the asker first, and then for the others by name, and it makes no chain of moves. Of
one pupil's hopeless downloads in an hour, the one that would be sent last gives way. It loses just that
one place, which `PLAN` and `SHORT` show at once.

A device should send `AGAIN` **before** `GET`, which could otherwise use up its speed for the hour.
`SHORT` doesn't show a refused `AGAIN`, since the spoiled piece stays confirmed.

### Teachers
| A teacher sends | The reply |
|-|-|
| `CAPACITY pieces` | `OK`. This is the school's usual capacity, which starts at 0 |
| `CAPACITY pieces spans` | `OK`. It's for those hours only, and `CAPACITY usual spans` undoes it |
| `ENROLL pupil town` | `OK token`. Doing it again replaces the town and the token |
| `CUTS town spans` | `OK n`, the pupils who live there. This replaces the town's power cut timetable, under every spelling |
| `LESSON name size hash hour` | `OK n`, the pieces stored. It's due by the start of that hour. Repeat it to resume an upload or to change the hour |
| `PUT name index size`, and the bytes | `OK n`. Pieces count from 0. After `ERR damaged`, start again |
| `GROUP group pupils` | `OK n`, the members. This makes a group or replaces its members, and `GROUP group -` removes it and its assignments |
| `ASSIGN lesson groups` | `OK n`, the different pupils in them. This replaces the lesson's groups. It may be partly uploaded, or already due |
| `GROUPS` | A listing of `group pupils list lessons list`, with the lessons that aren't yet due, all in order of names |
| `SHORT` | A listing of `lesson due hour pupils n`, for each coming lesson that someone who needs it may be short of |
| `SHORT lesson` | A listing of `pupil confirmed n planned n short n missed n`, or `pupil silent` for one who has never called |
| `PUPILS` | A listing of `pupil town called hour missed n`, with each town as it was typed |
| `LESSONS`, `DROP lesson`, `REMOVE pupil` | The listing above, or `OK` |

A pupil **needs** the lessons that their device last asked for, and those assigned to any group that
they're in now. Both kinds are planned, ranked and served alike, by the hours and speed of the last
call, and no `CALL` takes an assignment away. `PLAN` lists them together by name, but once a lesson is
due it stays there only if it was asked for. A pupil who has never called has an empty plan.

A name that's repeated in a list counts once, and an unknown one in `GROUP` or `ASSIGN` gets
`ERR missing`. `REMOVE` takes a pupil out of every group, and the groups stay, even if they're empty.
`DROP` ends a lesson's assignments. Repeating `ENROLL` or `LESSON` keeps the pupil's or lesson's groups.

Both forms of `SHORT` take in a pupil who needs the lesson and hasn't confirmed all of it, if a
piece has no place, or their `missed` is 1 or more, or the lesson is due by the end of this hour. So
a line may say `short 0`. If a lesson has groups, a pupil who has never called is `silent` only if
it's assigned to them and they haven't confirmed all of it, and plain `SHORT` counts them. If it has
none, everyone who has never called is `silent`, and plain `SHORT` doesn't count them.

## Limits
- A school may have 2,000 pupils, 200 groups, and 10,000 lessons of up to 1 GiB. A name may take 64
  bytes. At the largest size, a new plan holds up other requests for a second or two, and for several
  seconds if the school's capacity is close to what's needed.
- A pupil may ask for 100 lessons, and be assigned 100 more that aren't yet due. A `GROUP`, `ASSIGN` or
  `LESSON` that would pass that, or the limit on groups, gets `ERR full` and changes nothing.
- A device may have 32 connections. In an hour, it may `CALL` 120 times, and lose 120 pieces. A
  piece is lost if the device sends `GET` without having confirmed it, and each time that `AGAIN` brings
  it. Past a limit it gets `ERR busy`. A new token starts afresh.
- A refused `AGAIN` isn't limited. At the largest size, finding that there's no place takes about
  30 ms, and longer if hopeless downloads are booked. A device that asks without pause can add that
  much to every other request.
- `GOT` and `LESSONS` aren't limited. Each `GOT` of a piece from a friend calls for a new plan, so at
  the largest size one device can keep the server planning for about two thirds of its time. A
  `LESSONS` reply may be 1.7 MB, and doesn't count against the school's capacity.
- Hours are whole. A lesson for a class at 08:30 has to be due at 08:00, and a device with power for
  half of an hour has to leave that hour out, or state a lower speed.
- A pupil whose device has called isn't shown as short of a lesson that's neither asked for nor
  assigned. `PUPILS` shows when each last called.
- Data from an earlier release still opens, but that release may refuse to open it afterwards.
- If the server's clock is set back to an earlier hour, each pupil's count of sent pieces starts
  again. The school's counts stay with the hours that the wrong clock named, so a plan books such an
  hour in full, and finds it partly used only when it comes.
- If a stored piece is damaged on the disk, `GET` or `AGAIN` hangs up, and those who need it next get
  nothing else. `DROP` fails too. The log names the file, which has to be restored from a backup.

## How sure it is
Each promise below says what's **proved** for every input, what's **checked** as the server runs, and
what's **only tested**. The search for a plan isn't proved. Instead, each plan has to pass checks that
are proved, and one that failed wouldn't be saved. The way from the stored calls, assignments, cuts,
capacities and progress to the search, and back to the stored appointments, is proved.

The proofs take the store's word for how its tables and changes work, and they're about requests that
don't panic. One that panics is dropped, and the change that it was making isn't saved.

Every promise also rests on things that are only tested: reading requests, handing each with its own
arguments to the proved function that does its work, wording replies, and turning the clock's time into
an hour. Races, crashes, disk faults and the largest sizes are only tested too. An independent model
judges every plan and report through random school days, which include restarts, dropped lessons,
unfinished uploads, changing groups, spoiled pieces, and pupils who move or are removed.

### Everyone gets their lessons on time, if that's possible
**Checked on every plan.** If any timetable for the next 14 days can do so, the plan books each pupil
who has called the rest of every lesson that they need, and that's uploaded and not yet due. In a
shortage, the search's plan delivers as many pieces as any can, though no proof carries that over to
the appointments.

**Proved.** Any change to a call, a caller's town or groups, a cut, a capacity, an uploaded lesson or its
groups, or a pupil's progress calls for a new plan, apart from confirming the piece that the plan
already expects. A booking is honored unless the next promise rules it out: `GET` brings a piece if the
pupil's first appointment is for now, the plan is from these five minutes, and no piece is still on its
way to them. `WAIT` names the first of their stored appointments, and never the current hour.

**Only tested.** A pupil's appointments are stored in the right order, and a plan that an earlier
release saved isn't followed.

### Nobody is booked without power, and no hour is overbooked
**Checked on every plan.** Each appointment is in an hour that the device listed, outside its town's cuts
under any spelling, and before the lesson is due. No hour has more than is left of the pupil's speed,
or of the school's capacity.

**Proved.** A list of spans stands for exactly its hours that aren't over. A call, a town, a cut, a
capacity and a deadline are stored as they're given. `CUTS` leaves no timetable under another spelling
of its town, and changes no other town's.

Even if the plan is out of date, `GET` and `AGAIN` send a piece only while the pupil has power, within
that hour's speed and capacity, and from an uploaded lesson that isn't yet due. `GET` sends only what
the pupil still needs, and takes it off their appointments for that hour. A booked piece that makes way
for `AGAIN` goes only to an hour that has power and room, before it's due, so `AGAIN` overbooks no hour.

Each piece that's sent is counted once for the school and once for the pupil, and no request lowers
either count for an hour. A pupil's starts again only if they're removed, or the server's clock is set
back to an earlier hour.

**Only tested.** Tests check which spellings are one town, trying every character, and the count
in `CUTS`'s reply. They also check that a piece isn't put off to an hour that's already over.

### A shortage is shared fairly, and few calling times move
**Checked on every plan.** No other timetable within those hours, speeds and capacities, with as many
pieces for each download, moves fewer from the last plan.

**Proved.** A plan marks a booked download as hopeless exactly if it then is. If the school's line and
the pupil's both have a spare place, `AGAIN` uses that, and nothing is moved. Otherwise, at most one
download loses a booked piece, only one, and only if it's marked as hopeless. A piece from `GET` stays
on its way. `AGAIN` may make a new plan first, though. Like any other, that plan can change bookings,
and give up on a piece that has gone unconfirmed for too long.

**Only tested.** No proof says who goes short, or that a download that isn't hopeless never does so for
a later or a hopeless one. Nor does any say which hours are chosen, of those that move equally few
pieces, or that only a plan marks a download as hopeless. That `AGAIN` finds a place when there is one,
which it takes, and which refusal it gets are only tested too.

### A confirmed piece stays confirmed
**Proved.** A `GOT` with the right hash, for the next piece of an uploaded lesson, is recorded. No request
lowers a pupil's count of confirmed pieces, except by removing the pupil or the lesson. Neither sending
a piece again nor making a plan changes anyone's count. `DROP` forgets what each enrolled pupil had
confirmed of the lesson.

**Only tested.** `REMOVE` forgets what the pupil had confirmed, so a new pupil of that name starts afresh.

### A pupil receives what the teacher uploaded
**Checked on every piece.** Its hash is compared with the one on record before it's sent.

**Proved.** The hash on record is that of the bytes that the teacher sent, and it stays fixed from the end
of the upload until the lesson is dropped. `GET`, `GOT` and `AGAIN` all go by it. `GET` brings the
pupil's next piece, and `AGAIN` brings only the one that it names, which the pupil has confirmed.

**Only tested.** A whole upload is checked against its hash, and the line before a piece's bytes
describes them.

### A lesson reaches the pupils that it's assigned to
**Proved.** An assigned lesson is planned like one that was asked for. A `GROUP` that's accepted leaves
exactly its pupils in the group, and such an `ASSIGN` leaves the lesson exactly its groups. A removed
group is taken from every pupil and lesson. Repeating `ENROLL` or `LESSON` keeps their groups.

**Only tested.** One group's changes never reach another's, and `DROP` ends a lesson's assignments. Tests
also cover when `GROUP` and `ASSIGN` are refused, their counts, the `GROUPS` listing, and the limits on
groups and assigned lessons.

### Teachers see who will be short before class
**Proved.** `SHORT lesson` picks exactly the pupils that "The protocol" says it does. From an hour before a
lesson is due, that includes everyone who needs it and hasn't confirmed it all, even if they've never
called. `PLAN`, `SHORT` and `PUPILS` first make a new plan if the last isn't from these five minutes. A
new plan counts a piece as on its way only if it was sent in the last ten minutes, even if the clock
has been set back.

**Only tested.** A change that calls for a new plan shows in the very next `PLAN` or `SHORT`, where the
proofs would let it wait for up to five minutes. No proof covers plain `SHORT`, `PUPILS`, `missed`, or
which lessons `PLAN` lists.

### Nobody can act as someone else
**Proved.** A pupil's request succeeds only with their current token. It changes no other pupil's call,
progress or count, and nothing that a teacher set, including groups and assignments. It may cause a new
plan, which can move others. A teacher's request is run only after Stet's server library has accepted
a teacher's token. Enrolling stores nothing of a token but its hash.

**Only tested.** No token is logged, and no reply depends on one, apart from signing in and `ENROLL`'s.
Tests also cover a device's limits on connections, calls and lost pieces, and the pause that lets
devices which call together share one plan.

## The code
The modules are in src, and NOTES.md has the rules that they must keep.

- **talk** handles a connection, **protocol** parses its lines, and **commands** saves each change.
- **delivery**, **groups**, **lessons**, **pupils**, **supply** and **reports** do the requests' work.
- **state** is the stored data. **state_rules** has the rules that every change to it follows, and
  **state_schedules** has every change to its appointments.
- **places** finds room in the current hour for a piece that's sent again.
- **hours** counts time, **meter** says what's left of an hour, and **spelling** says which names are
  one town.
- **planning** turns the state into a problem for the **solver**, and the answer into appointments.
- The solver's search for a maximum flow is in src/search. **ranking** decides who goes short, **flow**
  books pieces, and **chains** makes room for more, with the help of **distance** and **movers**. Then
  **ordering** puts each pupil's pieces in order, and **evidence** gathers what the checks need.
- Those checks are in **allocation**, for a valid plan, in **bottleneck**, for one that delivers the
  most, and in **prices**, for one that moves the least.
- **terms** and **timetable** put the rules in terms of the state, and **planning_proofs** ties them
  to the solver's.
- **access** and **secrecy** prove what a pupil may change, and what's kept of a token.

To check a change, run `stet prove --thorough` and then `stet test --thorough --scripts`. AGENTS.md says
where each test goes. The scripts in test and slow run the built server at the largest sizes.
