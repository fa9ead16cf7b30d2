# Notes

## Open questions
- **Holidays.** The spec speaks only of periods of the week, so the flows know nothing of dates.
  On a holiday they transfer callers as on any other day of that name.
- **Two rows with one phone number and different hours.** Each row is taken at its word, since one
  desk may handle passports on Tuesdays only. A mistaken row would ring an empty desk, with no
  warning, and so would a closed row that falls back to another row with its own number. The
  alternative is to warn about such rows, or refuse them.
- **Is `01:00-05:00` by itself the small hours?** Today it is, as on the 24-hour clock. Staff who meant
  the afternoon would have calls transferred at night. The alternative is to demand am and pm for any
  shift that lies between 01:00 and 12:59, which would also refuse `08:00-12:00`.
- **Should a day's own hours replace the usual ones?** Today `Mon-Fri 8am-5pm; Fri 8am-12pm` is refused,
  and hours that don't overlap add up. So `Mon-Fri 8am-12pm; Wed 1pm-5pm` is open on Wednesday morning.
- **What is a phone number?** Today it's any digits and `+-.()` and spaces, passed on as written. So two
  numbers in one cell are taken for one long one. Checking the length needs the city's dialing plan.
- **Is rule 7 too strong for a failing disk?** If the disk fails just after the new folder is swapped in,
  the run exits with 2 and says "it may or may not have been done", with all the new files in place.
  Swapping back would rely on the same disk. A second run settles it.
- **Who has to read the folder?** Each run makes it anew, with that user's group and umask, so a
  permission that was given by hand can be lost, and a phone system under another account shut out.
- **Which phone system reads the flows?** None is named, so they're plain JSON.
- **Volumes by time of day.** The catalog has one volume for each service, and the keys can't change
  at night, so the order is chosen for the wording that's heard while offices are open.
- **May the menus skip a key to keep a service ahead of its topic?** Today they don't. That only
  matters when pins take every choice on the main menu's last page, so that the menu can't grow. A
  pinned service may then be read after an unpinned topic, with a warning, though a gap in the keys,
  or giving the spare ones to another topic, would have avoided it. Staff can pin the topic later on.

## Rules that must always hold
1. I can reach every service from the main menu, at any time of the week.
2. No menu offers me more than the allowed number of choices.
3. The keys that reach a service by day reach it by night too.
4. A pinned service is always at the keys that staff pinned it to.
5. I'm never transferred to a closed office, and an open office always takes its own calls.
6. At every minute of the week, exactly one call flow answers the line.
7. A run that fails leaves the last good files as they were, and no run removes a file of mine.

## Other rules
- Menus have two levels, the main menu and the topics, so a pin has at most two digits.
- Choices are read in the order 1 to 9, 0, pound. Pound counts as a choice, and only a pin uses 0.
- Choices that aren't pinned take the lowest free keys, and fill each page before the next.
- A service is offered in one place. On the main menu it's read before its own topic, even if that
  lengthens the wait. If the pins don't allow that, they win, with a warning.
- A topic has no menu of just one service, unless a pin asks for it.
- Pins that clash, or that fill a menu which needs another choice, are refused.
- No key goes back or repeats a menu. What follows silence or a wrong key is up to the phone system.
- Ids, labels and topics are compared without regard to case. Two services can't share a label, and a
  label can't be a topic's name, unless it's that topic's only service. No label or topic can be
  "more options".
- Hours that seem to lack an am or a pm are refused, such as `9:00-5:00`, `09:00-05:00`, `6pm-11:30`
  and `08:00-12:00 01:00-05:00`. So a shift of over 12 hours has to be plainly on one clock, as
  `7am-10pm` and `07:00-22:00` are.
- A day that's named twice has both sets of hours, as in `Mon-Fri 8am-5pm; Wed 6pm-8pm`. If they overlap,
  they're refused, unless the day's own hours only lengthen the usual ones, as `Wed 8am-7pm` would, or
  last all day. So write `Mon-Thu 8am-5pm; Fri 8am-12pm` for an office that closes early on Fridays.
- An office is closed at its closing minute. Times are on the city's own clock.
- A catalog is refused if, at some minute, a call's fallbacks run out or go in a circle. So is one with
  a `(fallback only)` row that no fallback names.
- Line breaks and runs of spaces, in a cell or in the greeting, count as one space.
- A call volume is a whole number from 0 to a billion.
- The menus are printed before the files are written. If they can't be printed, nothing is written.
- `--out` can't be a link or `.`, and the folder above it has to exist.
- An output folder that holds any file but this program's is refused, so keep recordings elsewhere.
  Edits to the program's own files are lost at the next run.
