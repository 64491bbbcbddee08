# Reviews

## 8 January 2027, at fb0065d

I built the page and drove it in Chromium. There are five bugs: four in reading stamps, and one in
keeping an arrangement. I saw no lost work and no panic.

### What I tried

- 300 made-up incidents with links, assumptions and arrangements, and 654 moves in them, compared
  with a model of my own. The orders, lists, times and 65 contradictory incidents all agreed with
  it. The chart followed the timeline, and so did the exports that I sampled.
- Splitting and joining arranged steps, newcomers, undo, a reload, files, a phone's width, and
  shortcuts while a form is open.
- Two tabs, one of them frozen or brought back with Back, and full storage, which is reported.
- Odd stamps, a leap second, New Year, the years 1 and 9999, markup, control codes and bad UTF-8.
- A file of 100,000 lines, which took 7 s to add, a line of 1 MB, and 500 highlights in one step.

### Bugs, worst first

Every line is highlighted, in the order given.

**1. An ISO 8601 stamp with a comma and six or nine digits loses its zone, with no warning.** That's
what `dmesg --time-format iso` and `date -Ins` write.

- Input: "web" has `2027-01-07T02:14:09.000Z 502 Bad Gateway` (E1), and "db" has
  `2027-01-07T03:14:05,123456+01:00 Out of memory` (E2). Their clocks are within 1 s.
- Right: E2 is about 4 s before E1. README.md says that `+01:00` is read, and the log form says that
  ISO 8601 is understood. With a dot in place of the comma, the order is right.
- Seen: E1 is step 1, and E2 is step 2, at "03:14:04.000 to 03:14:06.999", an hour late. The true
  link from E2 to E1 is then called a contradiction.
- It needs no assumption. In one log, `2027-01-07 02:14:09.000 UTC [1] LOG: …` and then that line
  are "all in a known order", the wrong way round, and again with no warning.

**2. A year that's written after the time is ignored,** as in Apache's error log.

- Input: "postgres" has `2026-06-01 09:00:00.000 UTC started` (E1) and
  `2027-01-07 02:14:05.000 UTC crash` (E2). "apache" has
  `[Thu Jan 07 02:14:10.123456 2027] [proxy:error] no backend` (E3). They have the same clock.
- Right: E1, E2, E3, with E3 5 s after E2. The line says 2027, README.md only guesses a year that's
  missing, and the log form says that Apache is understood.
- Seen: E3, E1, E2, with the crash at "(+365 d)", and no warning. The true link from E2 to E3 is
  then called a contradiction.
- It needs no assumption. In one log, `[Mon Jun 01 09:00:00.000000 2026] …` and then
  `[Thu Jan 07 02:14:10.123456 2027] …` are "all in a known order", with 2027 first. That log is
  said to run backward, though it doesn't.

**3. `UTC+8` and `UTC+08` are read as UTC, and the export says so.**

- Input: "db" has `2027-01-07 10:14:05 UTC+8 oom` (E1), and "web" has `2027-01-07T02:14:09.000Z 502`
  (E2). Their clocks are within 1 s.
- Right: E1 is 4 s before E2, and the times are in UTC+08:00, as they are for that spelling. If it's
  a zone that isn't read, README.md has it count as missing, and then the export names none.
- Seen: E2, E1, with no warning. The export gives E1 as 10:14:05, under "Times are in UTC."

**4. A host's name that begins with `PM-` is read as the afternoon.**

- Input: one log has `Jan  7 11:59:58 PM-DB01 kernel: a` and `Jan  7 12:00:03 PM-DB01 kernel: b`.
- Right: a, and then b 5 s later, as it is with `pm-db01`. Syslog's hours run to 23, and the word
  after its stamp is the host.
- Seen: b and then a, "all in a known order", with a at 23:59:58. The log is said to run backward.
  With just `Jan  7 02:14:05 PM-DB01 kernel: oom`, the line is at 14:14:05, and nothing warns.

**5. Arranged steps that are joined get interleaved, though they could stay together.**

- Input: four logs have a line each, on 2027-01-07, at 02:14:01, 02:14:01, 02:14:05 and 02:14:05
  (E1 to E4). Give them the same clock, and move E2 up and E4 up, for E2, E1 and then E4, E3.
  Withdraw the assumption, and link E4 to E1.
- Right: E4, E3, E2, E1. That keeps the link and both arrangements, and README.md says of joined
  steps that "its events stay together if they can".
- Seen: E2, E4, E1, E3, which parts both pairs. A link from E3 to E1, or from E4 to E2, parts one.

### Gaps for the owner to decide

README.md names each of these, and I saw each one happen with no warning.

- **A missing year goes by the start of another log.** Take bug 2, with `Jan  7 02:14:10 db kernel: x`
  for E3. It's put a year early too, since the Postgres log begins over six months before it. A log
  with no dates gets a warning, but one with no years doesn't, and the export never gives a year.
  Should it warn, or let you set the year?
- **Postgres's own zones aren't read, though the assumption form suggests that they are.** It says
  "A time zone that a log's stamps name is already allowed for". In bug 1, make E2
  `2027-01-07 03:14:05.123 CET [77] LOG: crash`, or write ` +01` for ` CET`. It's an hour late, and
  after E1. Should such a zone be read, or warned of? In spring, `01:59:58 CET` and `03:00:01 CEST`
  are also an hour apart, and not 3 s.
- **A quoted time in the future is a jump forward, which nothing warns of** if no earlier stamp
  follows. Below a line at 02:14:07, `ValueError: lock held until 2027-01-07 03:00:00` is at 03:00
  "in a known order". So is `{"message":"retry at 2027-01-07T03:00:00Z","datetime":"…T02:14:08Z"}`.
  `4155551234 is not a valid phone number` is 27,271 days later, and `Expires: 2027-02-01T00:00:00Z`
  moves a `[02:14:08] crash` below it by 25 days. Should a large jump forward be warned of?
- **A newcomer can part an arrangement when it could go above it.** Make the last ticket's case 1
  moves, for E3, E1, E2. Add a log with a line at 02:14:07.500 (E4), and link E4 to E2. That gives
  E3, E1, E4, E2, where E4, E3, E1, E2 would do. A test expects this, but README.md says that it
  only goes among them if that's required.
