# Reviews

## 8 January 2027, at fb0065d

I built the page and drove it in Chromium. There are five bugs: four in reading stamps, and one in
keeping an arrangement. I saw no lost work and no panic.

### What I tried

- 300 made-up incidents with links, assumptions and arrangements, and 654 moves in them, compared
  with a model of my own. The orders, lists, times and 65 contradictory incidents all agreed with
  it. The chart followed the timeline, and so did the exports that I sampled.
- Splitting and joining arranged steps, newcomers, undo, a reload, files, a phone's width, and
  shortcuts while a form is open.
- Two tabs, one of them frozen or brought back with Back, and full storage, which is reported.
- Odd stamps, a leap second, New Year, the years 1 and 9999, markup, control codes and bad UTF-8.
- A file of 100,000 lines, which took 7 s to add, a line of 1 MB, and 500 highlights in one step.

### Bugs, worst first

Every line is highlighted, in the order given.

**1. An ISO 8601 stamp with a comma and six or nine digits loses its zone, with no warning.** That's
what `dmesg --time-format iso` and `date -Ins` write.

- Input: "web" has `2027-01-07T02:14:09.000Z 502 Bad Gateway` (E1), and "db" has
  `2027-01-07T03:14:05,123456+01:00 Out of memory` (E2). Their clocks are within 1 s.
- Right: E2 is about 4 s before E1. README.md says that `+01:00` is read, and the log form says that
  ISO 8601 is understood. With a dot in place of the comma, the order is right.
- Seen: E1 is step 1, and E2 is step 2, at "03:14:04.000 to 03:14:06.999", an hour late. The true
  link from E2 to E1 is then called a contradiction.
- It needs no assumption. In one log, `2027-01-07 02:14:09.000 UTC [1] LOG: …` and then that line
  are "all in a known order", the wrong way round, and again with no warning.

**2. A year that's written after the time is ignored,** as in Apache's error log.

- Input: "postgres" has `2026-06-01 09:00:00.000 UTC started` (E1) and
  `2027-01-07 02:14:05.000 UTC crash` (E2). "apache" has
  `[Thu Jan 07 02:14:10.123456 2027] [proxy:error] no backend` (E3). They have the same clock.
- Right: E1, E2, E3, with E3 5 s after E2. The line says 2027, README.md only guesses a year that's
  missing, and the log form says that Apache is understood.
- Seen: E3, E1, E2, with the crash at "(+365 d)", and no warning. The true link from E2 to E3 is
  then called a contradiction.
- It needs no assumption. In one log, `[Mon Jun 01 09:00:00.000000 2026] …` and then
  `[Thu Jan 07 02:14:10.123456 2027] …` are "all in a known order", with 2027 first. That log is
  said to run backward, though it doesn't.

**3. `UTC+8` and `UTC+08` are read as UTC, and the export says so.**

- Input: "db" has `2027-01-07 10:14:05 UTC+8 oom` (E1), and "web" has `2027-01-07T02:14:09.000Z 502`
  (E2). Their clocks are within 1 s.
- Right: E1 is 4 s before E2, and the times are in UTC+08:00, as they are for that spelling. If it's
  a zone that isn't read, README.md has it count as missing, and then the export names none.
- Seen: E2, E1, with no warning. The export gives E1 as 10:14:05, under "Times are in UTC."

**4. A host's name that begins with `PM-` is read as the afternoon.**

- Input: one log has `Jan  7 11:59:58 PM-DB01 kernel: a` and `Jan  7 12:00:03 PM-DB01 kernel: b`.
- Right: a, and then b 5 s later, as it is with `pm-db01`. Syslog's hours run to 23, and the word
  after its stamp is the host.
- Seen: b and then a, "all in a known order", with a at 23:59:58. The log is said to run backward.
  With just `Jan  7 02:14:05 PM-DB01 kernel: oom`, the line is at 14:14:05, and nothing warns.

**5. Arranged steps that are joined get interleaved, though they could stay together.**

- Input: four logs have a line each, on 2027-01-07, at 02:14:01, 02:14:01, 02:14:05 and 02:14:05
  (E1 to E4). Give them the same clock, and move E2 up and E4 up, for E2, E1 and then E4, E3.
  Withdraw the assumption, and link E4 to E1.
- Right: E4, E3, E2, E1. That keeps the link and both arrangements, and README.md says of joined
  steps that "its events stay together if they can".
- Seen: E2, E4, E1, E3, which parts both pairs. A link from E3 to E1, or from E4 to E2, parts one.

### Gaps for the owner to decide

README.md names each of these, and I saw each one happen with no warning.

- **A missing year goes by the start of another log.** Take bug 2, with `Jan  7 02:14:10 db kernel: x`
  for E3. It's put a year early too, since the Postgres log begins over six months before it. A log
  with no dates gets a warning, but one with no years doesn't, and the export never gives a year.
  Should it warn, or let you set the year?
- **Postgres's own zones aren't read, though the assumption form suggests that they are.** It says
  "A time zone that a log's stamps name is already allowed for". In bug 1, make E2
  `2027-01-07 03:14:05.123 CET [77] LOG: crash`, or write ` +01` for ` CET`. It's an hour late, and
  after E1. Should such a zone be read, or warned of? In spring, `01:59:58 CET` and `03:00:01 CEST`
  are also an hour apart, and not 3 s.
- **A quoted time in the future is a jump forward, which nothing warns of** if no earlier stamp
  follows. Below a line at 02:14:07, `ValueError: lock held until 2027-01-07 03:00:00` is at 03:00
  "in a known order". So is `{"message":"retry at 2027-01-07T03:00:00Z","datetime":"…T02:14:08Z"}`.
  `4155551234 is not a valid phone number` is 27,271 days later, and `Expires: 2027-02-01T00:00:00Z`
  moves a `[02:14:08] crash` below it by 25 days. Should a large jump forward be warned of?
- **A newcomer can part an arrangement when it could go above it.** Make the last ticket's case 1
  moves, for E3, E1, E2. Add a log with a line at 02:14:07.500 (E4), and link E4 to E2. That gives
  E3, E1, E4, E2, where E4, E3, E1, E2 would do. A test expects this, but README.md says that it
  only goes among them if that's required.

## 8 January 2027, a second look, at 242bd0e

I drove the released page in headless Chromium, and looked where the review above didn't. There are
six more bugs, of which the last two are small. I saw no panic. I didn't try the five above again.

### What I tried

- 150 made-up incidents, with 1,394 offsets, delays and sentences about one link, and 600 settings of
  the sliders. The words all agreed with a model of my own. No dot left its bar or passed its effect.
- About 8,600 random clicks and keys in two tabs on one incident, at a desktop's and a phone's width.
- Reloading in mid-save, which asks first, and killing the browser, which lost nothing. A form left
  open while another tab undoes. Two tabs that save within moments of each other keep the later save.
- Saved files that are cut short, doubled or reformatted. Logs that are cut at either end, in UTF-16,
  or hold NULs, carriage returns or a terminal's other codes. Escapes in JSON, and summer time.
- The export as rendered Markdown and on the clipboard. An input method, Ctrl+Z in a note, and going
  to far lines among 20,000 that wrap.
- 300 highlights with 149 contradictions, where a change took 0.3 s. A file of 400,000 lines (77 MB)
  took 26 s to add alone, and 2 s when given with a second file.

### Bugs, worst first

**1. An escape in a JSON time field loses its zone, or the whole field, with no warning.** .NET writes
`+` as `\u002B`, and PHP writes `/` as `\/`.

- Input: "web" has `2027-01-07T02:14:09.000Z 502 Bad Gateway` (E1), and "api" has
  `{"timestamp":"2027-01-07T03:14:05.123\u002B01:00","message":"oom"}` (E2). Their clocks are within
  1 s.
- Right: E2 is about 4 s before E1, as it is with a plain `+`. The field has the same value either
  way, and README.md says that `+01:00` is read.
- Seen: E1 and then E2, at "03:14:04.123 to 03:14:06.123", an hour late. The true link from E2 to E1
  is then called a contradiction.
- Also, `{"time":"07\/Jan\/2027:02:14:07 +0000","message":"retry at 2027-01-07 05:00:00"}` is at
  05:00:00, and at 02:14:07 with plain slashes. README.md says that a message never changes the time
  that the line's own field gives.

**2. A form that's open in a second tab can be saved over a different log or assumption.**

- Input: in tab A, add "web" and then "db". In tab B, choose **Rename or add lines** for db, and paste
  `2027-01-07 02:14:30 db second`. In A, press Undo, and add "queue", with
  `2027-01-07 02:14:10 queue first`. In B, press Save.
- Right: queue is untouched, and the pasted line becomes a new log. After the Undo, the form itself
  says "Another tab removed this log, so this will be a new one."
- Seen: that notice goes when queue is added. After Save there's no queue, and "db" has queue's line
  and then its own, so two machines share a clock. Nothing says so, and only tab B can undo it.
- Likewise, open **Edit A1** in B, and in A undo A1 and state another assumption. Save in B replaces
  the new assumption with the undone one.

**3. After a change from summer time, the page gives a time that the machine's clock never showed.**

- Input: one log has `2026-10-20T09:00:00+02:00 started` and `2027-01-07T23:14:07+01:00 crash`.
  Highlight the second.
- Right: 23:14:07 on 7 January, as the line says, or else a time whose zone is named. README.md gives
  the log's first zone only for the export, which does say "Times are in UTC+02:00."
- Seen: the selected line is at "00:14:07.000 to 00:14:07.999 by its own clock". The timeline has the
  same, under "Times are by the clock of api, on 8 January", and names no zone.

**4. The export breaks a web address in a note.**

- Input: the note `See https://grafana.example.com/d/db_load?from=1799288000&to=1799289000#panel-2`.
- Right: the address still leads to that dashboard, as it does if it's typed into the postmortem.
- Seen: the export has `…/d/db\_load?from=1799288000\&to=1799289000\#panel-2`. Rendered by
  rsc.io/markdown with GitHub-style links on, it shows the whole address, but links to
  `https://grafana.example.com/d/db`. Unescaped, it links to the right one. I couldn't try GitHub.

**5. A terminal's codes for a link or a window's title are kept, and go into the export.**

- Input: `Jan 07 02:14:07 db systemd[1]: \e]8;;file://db/x.service\ax.service\e]8;;\a: Failed`, where
  `\e` is an escape and `\a` a bell. That's how systemd's tools write a link to a terminal.
- Right: `… systemd[1]: x.service: Failed`. README.md says that a terminal's codes are left out.
- Seen: the log and the export have all of it, with the raw control bytes. The log also keeps a title
  (`\e]0;…\a`), and the `\e(B` of `\e[m\e(B`. No time was changed.

**6. Stamps that are one microsecond apart aren't put in order.**

- Input: one log has `2027-01-07T02:14:07.000001Z a` (E1) and `2027-01-07T02:14:07.000002Z b` (E2).
- Right: E1 is known to be first. They don't share a stamp, and README.md says that an order is
  called known exactly when every offset agrees.
- Seen: "2 events, in no known order", though a link from E2 to E1 is called a contradiction.

### Gaps for the owner to decide

I saw each of these happen with no warning.

- **A busy log with its newest line first isn't warned of,** though README.md says that such a log is.
  Take lines at 02:14:09, 02:14:08 and 02:14:07. No one step back is over a second, so however long
  the log is, it never runs backward. A line with no stamp between the last two is "02:14:08.000 or
  later". Should the steps back be added up?
- **A number after a stamp can be taken for part of it.** Below `2027-01-07T02:14:00Z start`, the line
  `2027-01-07 02:14:07 -1000 credits` is at 12:14:07, and it lends that zone to the lines below it.
  In CSV, `2027-01-07 02:14:07,503` and then `2027-01-07 02:14:07,200` are "in a known order", the
  wrong way round, since the status is read as milliseconds. Should either be warned of?
- **A lone carriage return ends a line that's pasted, but not one in a file.** Progress meters write
  them. A file with `2027-01-07 02:14:08 upload 10%\r2027-01-07 02:20:00 ERROR disk full` is two lines
  in the form, but one once it's added, and the error is at 02:14:08. Should it be split, at the cost
  of line numbers that differ from the file's?
- **A prefix from `kubectl logs --prefix` turns off the rule for JSON.**
  `[pod/web/app] {"msg":"until 2027-01-07T03:00:00Z","time":"2027-01-07T02:14:10Z"}` is at 03:00:00.
  Should it be passed over, as `web-1  | ` is?
- **A log with no years jumps a year at 29 February,** if the year that's guessed has none. In an
  incident begun in January 2027, `Feb 28 23:59:59` and `Feb 29 00:00:01` are 366 days apart.
- **Dragging over a line to copy a request's id also picks it.** That highlights it, and after **Led
  to…** it makes a link. Should a drag that selects text count as a click?
- **With a title of 240 letters, Save the incident as a file saves nothing.** With 230 it does. A
  browser with a window may ask for another name. Should the file's name be cut short?
