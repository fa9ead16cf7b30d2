# Notes

## Rules that must always hold
1. I can reach every service from the main menu, at any time on any date.
2. No menu offers me more than the allowed number of choices.
3. The keys that reach a service by day reach it by night too, and a calendar never moves them.
4. A pinned service is always at the keys that staff pinned it to.
5. I'm never transferred to an office that's closed at that minute of that date, and an open office
   always takes its own calls.
6. At every minute of every date, exactly one call flow answers the line.
7. A run that fails leaves the last good files as they were, and no run removes a file of mine. But a
   disk that fails just after the swap may leave all the new files. And a file is lost if it has one of
   the program's names in an earlier run's folder, or arrives between the final search of the folder and
   the swap. That search comes after the new files have been written and flushed. README.md says how long
   that leaves.
8. A calendar changes no call on a date that it doesn't list.
9. `--at` tells me what the written files would do at that minute.
10. With `--operator`, whichever menu I'm in, pressing 0 does just what it does on the main menu.
11. No option that I give is silently replaced by another.
12. A day's own hours that overlap its usual ones and leave some of them out are refused, however the
    usual ones are split.

## Other rules
- Menus have two levels, the main menu and the topics, so a pin has at most two digits. Pins that clash, or
  that fill a menu which needs another choice, are refused.
- Choices are read in the order 1 to 9, 0, pound. Each counts as a choice. Only a pin or `--operator`
  uses 0.
- Choices that aren't pinned take the lowest free keys, and fill each page before the next.
- Any service but the operator is offered in one place. On the main menu it's read before its own topic,
  even if that lengthens the wait. If the pins don't allow that, they win, with a warning. No key is
  skipped to avoid it, so it can also happen when pins take every choice on the main menu's last page.
- A topic has no menu of just one service, unless a pin asks for it. The operator doesn't count among its
  topic's services, and there's no warning that it's read after that topic.
- No key goes back or repeats a menu. What follows silence or a wrong key is up to the phone system.
- Ids, labels and topics are compared without regard to case. Two services can't share a label, and a
  label can't be a topic's name, unless it's that topic's only service. No label or topic can be
  "more options".
- Hours that seem to lack an am or a pm are refused, such as `9:00-5:00`, `09:00-05:00`, `6pm-11:30`
  and `08:00-12:00 01:00-05:00`. So a shift of over 12 hours has to be plainly on one clock, as
  `7am-10pm` and `07:00-22:00` are.
- The parts that name one day add up, so `Mon-Fri 8am-12pm; Wed 1pm-5pm` is open on Wednesday morning.
  Parts that name just the same days are together those days' own hours, and the usual hours are those of
  the day's other parts that name some further day. A row is refused if its own hours overlap the usual
  ones and leave some out, or if one part does that to the others for the same days. A whole day is exempt.
  So `Mon-Fri 8am-5pm; Wed 8am-7pm` is accepted, but `Sat 8am-12pm; Sat 1pm-5pm; Sat 8am-12pm` is refused.
  So is `Mon-Fri 8am-5pm; Wed,Sat 8am-7pm`, where either part could be the exception.
- A phone number is any digits, spaces and `+-.()`.
- Times are on the city's own clock.
- A catalog is refused if, at some minute, a call's fallbacks run out or go in a circle. So is one with
  a `(fallback only)` row that no fallback names.
- Line breaks and runs of spaces, in a cell or in the greeting, count as one space.
- A call volume is a whole number from 0 to a billion.
- The menus are printed before the files are written. If they can't be printed, nothing is written.
- `--out` can't be a link or `.`, and the folder above it has to exist.
- An output folder is refused for its group only if a new folder there would get another, and the group's
  permissions differ from everyone else's. The message gives groups by number.
- The output folder itself keeps its mode, less the umask. What's in it gets the umask's.

## Other rules of `--operator`
- The operator's own pin shapes no menu. One such as `1 0` is accepted if the menus have that 0 anyway.
- All its callers are taken to press 0 on the main menu's first page. Anyone who presses pound has
  heard it offered first, and that counts in their wait.
- A catalog's bad rows are reported before a wrong id, and a wrong id before a calendar's bad rows.

## Other rules of the calendar
- The calendar changes an office's hours on a date only if some minute of that date differs from its
  weekly hours. So callers of an office that's closed on Sundays anyway hear its weekly hours then. A row
  that changes nothing gets no warning, but its dates count toward the 1,000. A row that would go past that
  is a bad row.
- An office never closes if it's open at every minute of the week, however its hours are written.
- The times that are spoken for a date are in order, and those that touch are joined.
- A date uses the first flow that has the contents it needs, which may be a weekly one.
- `(fallback only)` isn't a topic, so such a row is named by `all` or `office ID`.
- Each bad row is reported once, for its first fault. A stray quote ends the reading, so the rows after
  it are only checked once it's mended.
- A calendar with headings and no rows is the same as none. One that lacks a heading exits with 1.
- `--at` takes a time from `00:00` to `23:59`, with two digits for the hour.
