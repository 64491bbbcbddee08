# Outage Evidence Marker

Highlight lines in logs from several machines, link causes to effects, and get an incident timeline
that allows for their disagreeing clocks. It's a web page with no server, and logs stay in your
browser. It's written in Stet, whose pages are experimental, and has only been tried in Chromium.

## Using it

Choose **Explore an example** to see a finished incident. For your own:

1. Paste or drop a log for each machine.
2. Click a line to highlight it, and write a note. The filter searches all the logs at once.
3. Choose **Led to…** or **Caused by…**, and click the other line. A link in each direction between
   two machines limits their offset from both sides.
4. Read the timeline. Select an event to see how long before or after it the others came, and drag
   a clock's slider to see which events can change places.
5. **Export** it as Markdown. The **⋯** menu saves the whole incident as a file.

Work is saved as you go, changes to an open incident can be undone, and `?` lists the shortcuts.

    stet run --watch    # serves the page, and needs Node 22.15 or later
    stet prove          # proves the claims
    stet test           # runs the tests, many of which need Chromium
    stet release        # writes the site to site/dist

## The rules that it keeps

- An effect never appears before its marked cause in the timeline, the chart or the export.
- Two events are called ordered only if every clock offset allowed by the links agrees.
- Links that no fixed offsets could satisfy are shown together as a contradiction.
- What a JSON line carries in its payload or its message never changes a time that its own time
  field gives.
- Putting a container's name and a bar before each line of a log changes no line's time.

The brief left these open:

- **While there's a contradiction, there's no timeline,** since any would break a link. The export
  then describes the contradiction. A link that's *withdrawn* no longer marks a cause, and the export
  lists it as withdrawn. Removing one contradiction may bring another to light.
- **A link is there only once.** If a file repeats one, it's read as one link, which stands unless
  every copy is withdrawn.
- **A cause is strictly earlier than its effect,** by a microsecond or more. So a circle of links is
  a contradiction.
- **A stamp covers the whole of its last digit.** 02:14:07 is any time in that second. So lines that
  share a stamp aren't ordered, even in one log, unless links order them.
- **A line with no stamp,** as in a stack trace, is somewhere between the stamps above and below it.
- **Nothing but links limits an offset.** Clocks that no links join could be any distance apart.
- **A missing year or date** is the one that puts a stamp nearest to the one above it. The first
  stamp goes by the first whole date in any log, or else by the day the incident was begun. A date
  such as 01/07/2027 is ambiguous, and is treated as missing.
- **A missing time zone** is the last one that the log named, or else its first, or else UTC. Only
  numeric zones, Z and UTC are read. Any other zone shows up as part of that clock's offset.

## Which time is a line's stamp

**A line's stamp is the first time in it.** So a plain, unindented line that only quotes a time may
have that taken for its stamp, since the text can't settle it. The stamp is drawn in color, so that
you can see when this happens. There are two exceptions, and each leaves the line with no stamp:

- **An indented line** continues a message, so a time counts only if no word comes before it.
- **A bare time in mid-line,** among stamps that have dates, is taken for something else, such as a
  duration. A time is bare if it has no date, and in mid-line if more than one character, such as
  a bracket, is before it.

These kinds of line have rules of their own:

- **A JSON line's stamp is its own time field,** at the outer level, wherever in the line that
  stands. The fields are `@timestamp`, `timestamp`, `time` and `ts`, and the first in the line that
  holds a readable time wins, even a bare one. If no outer field holds a time, the stamp is the
  first time in the line, nested or not.
- **A container's name is passed over.** A line that begins with one word, one or more spaces, a bar
  and one space, as in `web-1  | `, gets the stamp that it would get without them, or none if it
  would get none. It's still shown and quoted whole. If that word holds a time, that time is the
  stamp. A word that begins with `{"` is the start of a JSON line, and not a name.
- **A padded level isn't an indent.** A line whose first word is TRACE, DEBUG, INFO, NOTICE, WARN,
  WARNING, ERROR or FATAL is read the same with or without spaces before that word. Punctuation may
  follow it, as in `INFO:`, but `ERROR_AT` is another word.
- **A dash may join a date to its time.** A date that begins with its year, then " - ", then a time,
  is one stamp, as in `2027/01/07 - 02:14:07`.

Times aren't saved, but read from the lines whenever an incident is opened. So a saved incident
follows these rules too, and keeps its highlights, notes and links.

## What's proved

These hold for any number of clocks, events and links, given the range of times that each line's
clock could have shown. They're about calls that return: that nothing panics is only tested.

- The timeline has each event once, and no effect comes before its cause. Nor can the sliders give
  an effect a time that isn't after its cause's.
- Two events are called ordered exactly when every way that the stamps and links allow agrees. Each
  numbered step is wholly before the later ones.
- A range that's worked out for an offset, a time or a delay includes every value that's allowed.
- Links are accepted only if some offsets satisfy them all. Otherwise there's at least one
  contradiction, and each is made of your links and can't be satisfied by any offsets.
- The rules are given every link that isn't withdrawn, the right way round, and no others.
- Every highlight is on a line that exists, and every link joins two different highlights.

## What's only tested

- That offsets' ranges are as narrow as they can be, that steps are as small as they can be, and
  that a contradiction has no innocent link. These are compared with trying every offset in small
  worlds.
- Reading timestamps, rounding ranges outward, and writing the report and its Markdown. Besides
  examples, outages with known true times are written into skewed logs and followed to the export.
- Which time is a line's stamp, including the rules for JSON and for containers. Made-up JSON lines
  have known times among payloads, and made-up logs are read with and without a name or padding.
- All that the page draws and does, including the chart, undo, files, two tabs and a phone's width.

With 3,000 lines and 20 highlights, a click or a key took under 60 ms when measured by hand. With
90,000 lines it took about 150 ms, and with 200 highlights a new one took about a third of a second.

## The code

| In site/src | |
|-|-|
| rules/ | The proved reasoning about clocks. Start with clocks.stet |
| logs/ | Finding timestamps, and timing each line |
| incident.stet | What's saved |
| machines, exhibits, report, markdown, wording, scale | Plain functions from an incident to what's shown |
| state/, views/ | The page's vars and its markup |

The page uses Stet's look, panes, code_view (for the export), undo, uploads, icons, dialog, toasts,
tabs, menus, tooltips, shortcuts, list_keys and relative_time. It leaves out these parts:

- **code_view, for the logs.** It marks only one range, and has no way to pick or annotate a line.
- **data_table.** Nothing here is a table. A log and a timeline each have one order, which is their
  meaning, and one filter has to cover several logs.
- **zoomable, for the chart.** It would enlarge the captions too. The chart squeezes long gaps instead.
