# Phone menus by demand

This command builds the telephone menus for a city's nonemergency line from a spreadsheet of its services.
It groups the services by topic and puts the common ones where callers hear them soonest. It then writes
call flows for open hours, closed hours and holidays, a script for recording the voice, and a chart for
operators.

## Building the menus
Staff list the services in a CSV file, which is called the catalog. Each row says how many calls a service
gets, who answers them and when, and what happens while that office is closed. This is a small town's:

    $ cat examples/town.csv
    id,topic,label,calls,phone,hours,fallback,pin
    holes,streets,potholes,6200,555-0101,Mon-Fri 8am-5pm,voicemail 7101,
    signals,streets,a broken signal,1100,555-0102,Mon-Fri 8am-5pm,transfer night,
    pools,parks,swimming pools,280,555-0103,closed,message Pools open in June.,
    classes,parks,classes and camps,410,555-0104,Mon-Sat 10am-6pm,voicemail 7104,
    police,police,the police,2400,555-0105,always,,0
    night,(fallback only),the night crew,,555-0199,always,,

Build the program once, from the top of this project:

    stet build && cp tmp/main tmp/phone-menus

Then give it the catalog and a folder to write. It prints the menus, with the time that a caller takes to
reach each service.

    $ tmp/phone-menus examples/town.csv --out tmp/line
    Keys  Choice               Calls    Wait
    1     potholes             6,200   3.6 s
    2     a broken signal      1,100   6.0 s
    3     parks
    3 1     classes and camps    410  12.0 s
    3 2     swimming pools       280  14.0 s
    0     the police           2,400   9.6 s

    5 services in 2 menus. The average wait is 5.9 s.

The two street services get many calls, so they go straight on the main menu. The parks get a menu of their
own, and the police stay on 0, where the catalog pins them. The folder `tmp/line` now holds
[the files](#the-files) for the phone system, the voice and the operators.

To see how each call would end at some moment, such as a Tuesday night, use `--at`:

    $ tmp/phone-menus examples/town.csv --at "2027-07-06 22:00"
    1 | potholes | voicemail 7101
    2 | a broken signal | transfer 555-0199
    3 2 | swimming pools | message Pools open in June.
    3 1 | classes and camps | voicemail 7104
    0 | the police | transfer 555-0105

For a city of sixty services, try `examples/city.csv` with `--calendar examples/holidays.csv`. Read the
[limits](#limits) before you put a line into service.

## Options
| Option | |
|-|-|
| `--calendar FILE` | Holidays and other dates with special hours. |
| `--operator ID` | A service to offer on key 0 of every menu. |
| `--out FOLDER` | The folder to write. It has to be new, empty or an earlier run's. |
| `--at "2027-07-05 10:00"` | Prints how each service's call ends at that minute, in the catalog's order and in place of the menus. It doesn't affect the files. |
| `--max-choices N` | The most choices in one menu, from 2 to 9. The default is 5. |
| `--words-per-minute N` | How fast the voice speaks. The default is 150. |
| `--greeting TEXT` | The first words of every call. The default sends emergencies to 911. |

The command exits with 1 if no menus can be built from the catalog and the calendar, and with 2 for a wrong
option or a file that can't be read or written. An option that's given twice is a wrong one, even with
the same value, so keep all your dates in one calendar.

## The catalog
The catalog is a CSV file in UTF-8, with these eight columns in any order. Others are ignored.

| Column | |
|-|-|
| `id` | A name for fallbacks to use. |
| `topic` | The menu that it belongs in. `(fallback only)` marks an office that's in no menu. |
| `label` | The words in "For …, press one." A topic is spoken in the same way. |
| `calls` | Its call volume over any span of time, the same for every row. |
| `phone` | The number to transfer to. |
| `hours` | `always`, `closed`, or days and times: `Mon-Fri 8am-12pm 1pm-5:30pm; Sat,Sun 09:00-13:00`. `daily 10pm-6am` runs overnight, and a whole day is `00:00-24:00`. A day that's named twice has both sets of hours, and is refused if its own overlap its usual ones and leave some out. |
| `fallback` | `message TEXT`, `voicemail NUMBER` or `transfer ID`. If that office is closed too, its own fallback is used. It can be blank if the office is always open. |
| `pin` | Blank, or the keys that it has to keep: `0` is on the main menu, and `2 1` is key 1 in a topic at key 2. |

A menu that's too long ends with "For more options, press pound", so keys can look like `# 2 1`.

## The files
The output folder has these files. The schedule and the flows are plain JSON, for no particular phone system.
- `schedule.json` says which flow answers on each `day`, `from` one time to just before `until`.
  Then come entries with a `date` in place of `day`, in time order. They cover the whole of each date on
  which some office's hours change, and **the phone system has to follow them** in place of its weekday's.
- `flows/period-01.json` and so on have a call flow for each set of offices that are open together.
  The week's come first, and then any more that the dates need.
  Play the `greeting`, and go to `menus[0]`. A menu plays its `say`, and the caller's key picks one of
  its `choices`, whose `next` is a position in `menus` or in `services`. A service plays its `say`,
  and its `then` is a `transfer`, a `voicemail` or `hang_up`.
- `script.txt` has each line to record, with the name of its clip. A name depends only on the words,
  so after a change you record just the new ones.
- `chart.html` is a page for operators to print: keys, numbers, hours, fallbacks, the calendar's rows
  and an A to Z index.

## The operator
With `--operator ID`, every menu and every page of one offers that service on 0, as in "For an operator,
press zero." It has no other key, so it leaves its topic's menu. An id that isn't in the catalog, or is a
fallback-only row's, is a wrong option.

The report gives its calls and wait at `0`, and just the keys and the label at each other 0. `--at` and
the chart list it once, and the chart says that 0 works in every menu.

**The 0 counts toward `--max-choices`,** so turning this on can add pages and move keys that aren't
pinned. Raise `--max-choices` by one to give each page its room back. The run exits with 1 if:
- another service's pin has a 0 in it, or pins fill a page and leave no room for the 0
- the operator has a pin that would no longer reach it. Leave its pin blank, or make it `0`
- `--max-choices` is 2, and there's more than one other service

## The calendar
The calendar is read as the catalog is, and has these four columns.

    date,name,offices,hours
    2027-12-24,Christmas Eve,all,8am-12pm
    2027-08-02 to 2027-08-06,repairs,topic streets,closed

| Column | |
|-|-|
| `date` | One date, or a range that includes both ends. A calendar covers at most 1,000 different dates. |
| `name` | The words in "It's closed today for …" and "For …, it's open today from 8 AM to noon." |
| `offices` | `all`, which includes fallback-only rows, `topic NAME` or `office ID`. |
| `hours` | `closed`, `usual`, or times such as `8am-12pm 1pm-3pm`, without days and never past midnight. |

On each date an office follows just one row: its own, else its topic's, else `all`. Its own row replaces
its hours, and so can open it. The other two only shorten its weekly hours, and **leave alone an office
that never closes.** A row governs from midnight to midnight, even across an overnight shift.

Fallbacks follow that date's hours. While an office whose hours have changed is closed, its callers hear
the row's name and that day's times in place of its weekly hours.

Two rows can't give one date for the same `offices`. Each bad row is reported by its line, and a calendar
that leaves some call nowhere to go is refused, with the first such date and time.

## Letting the phone system read the files
**Each run makes the folder and its files anew,** so access that you give to them doesn't last. Give it
to a folder above them, which passes its group on. Here `daemon` stands for the phone system's group.
Do this once, as root or as a member of that group:

    mkdir phones && chgrp daemon phones && chmod 2750 phones

Then write into it each time, with a umask that lets the group read:

    (umask 027 && tmp/phone-menus examples/city.csv --out phones/line)

The group also has to be able to enter the folders above `phones`.

If the output folder itself has been given to another group, with permissions of its own, replacing it
would lock that group out. So the run exits with 2, keeps the old files, and gives the `chgrp` that
undoes it.

## How the order is chosen
A caller is taken to hear each menu up to the right choice, and to spend 2 seconds on each key. The
wait leaves out the greeting, and uses the wording of open hours. The search moves services up to the
main menu and reorders choices while that cuts the average wait. It may miss the very best layout.

## Limits
### Slips that get no warning
- **A wrong am or pm is taken at its word.** `9am-12am` rings the office until midnight, and
  `Mon-Fri 08:00-12:00; Mon-Fri 01:00-05:00` rings it at 03:00. Check a few moments with `--at`.
- **Hours that don't overlap add up.** `Mon-Fri 8am-5pm; Fri 6pm-8pm` is open on Friday afternoon, even if
  the evening was meant to replace it. To give Friday other hours, write `Mon-Thu 8am-5pm; Fri 6pm-8pm`.
- **A shift belongs to the day on which it starts.** So `daily 10pm-6am; Sun 12am-2am` is open on Sunday
  at 04:00, during Saturday's shift.
- **An office is closed at its closing minute,** so `6pm-11:59pm` is closed for the day's last minute.
  Only a range from midnight to 23:59 is refused for that, on either clock and in a catalog or a calendar.
- **Two ditto marks swallow a row** of a catalog or a calendar that's typed by hand. In CSV, everything
  from one `"` to the next is a single cell, so the second row's service or date is lost.
- **Phone numbers are passed on as written,** even if they lack digits. Rows that share a number aren't
  compared, so one of them can ring a desk that the other, or a calendar's `office ID`, says is closed.
- **A calendar's `topic NAME` applies to the operator's office too,** though the operator has left that
  topic's menu.

### Running it again
- **Keys that aren't pinned can move whenever the catalog changes.** To keep the ones that you've
  published, copy them into `pin`. If pins fill the main menu, a new topic needs a higher `--max-choices`.
- **Keep your own files out of the output folder,** since each run replaces all of it. A run that finds one
  exits with 2 and changes nothing, even if the file arrived while the new ones were being written. The
  next two limits are the exceptions.
- **A handmade file in an earlier run's folder is lost if it has one of the program's names,** such as
  `flows/period-99.json`. So are any edits to the program's own files.
- **A file is lost if it arrives in the last instant,** between the final search of the folder and the swap.
  On a usual Linux disk, that took about 1 ms for the sample city and 20 ms for an old folder of 1,150
  flows. It doesn't grow with the time spent writing, though it can wait for other programs' writes. It's
  longer on a network share or a container's overlay, where each new file is flushed again in that time,
  and if the folder's name has over 238 bytes, when all the flushing is done then.
- **A run can lock the phone system out.** Under `umask 077`, a folder that everyone could read becomes
  private, and the run still succeeds. [Share the files](#letting-the-phone-system-read-the-files) as above.

### Large calendars
**A long calendar takes much memory and disk if offices keep many different hours.** With 60 services that
open and close on assorted quarter hours, 365 differently named dates took 1.3 GB of memory and wrote
500 MB of flows. With 1,000 dates, the run took 3.5 GB of memory.

## How sure it is
**The menus are checked on every run,** before anything is written. Every service has to be reachable, no
menu may have too many choices, and every pin has to lead to its service. With `--operator`, every menu's 0
has to lead to the operator, and no other key may. It's proved that no flow is built without this check,
which panics if it fails. That it always passes is only tested.

**These rules are proved** of the flows and the schedule, before they're written as JSON:
- A service has the same keys in every flow, and every minute of every date belongs to exactly one flow.
- A call is only transferred to the number of an office that's open at that minute. If two rows share a
  number, it's enough that one of them is open.
- An open office takes its own calls. A closed one's caller gets the first open office, mailbox or message
  in its chain of fallbacks.
- Who is open on a date is as "The calendar" says. A calendar doesn't change the keys, the weekly schedule
  or the weekly flows, and overrides no date that it doesn't list.
- Once its rows have been read, a catalog is refused only for its pins, for lack of room beside the
  operator, or because some call has nowhere to go. A calendar is then refused only for the last reason.

It's also proved that the command's only change to any file is to replace a folder. It does so only after
the line has been built and two searches of that folder have found nothing of anyone else's, and it doesn't
fail once the save has succeeded. The searches and the save themselves are only tested.

**The proofs begin with the input as it was read,** so hours that are misread can still send a call to a
closed office. They don't rule out a panic. They also take six small steps on trust, which are only tested:
following keys through the menus, putting an office's shifts together, finding a date's place in the week,
picking out a date's calendar rows, listing who is open at one minute of such a date, and looking a moment
up in the schedule.

**Everything else is only tested:**
- Reading the input and writing the files are tested on generated catalogs and calendars of up to 8 rows.
  The tests dial every key in the written flows, and compare each call's keys, words and ending with a plain
  model. They compare the script, the chart and `--at` with those flows. None opens the chart in a browser.
- The refusal of unclear hours, of choices that sound alike and of pins that no menus could keep is tested
  on generated input. The options and the printed report are tested on examples.
- The order is compared with a search of every layout, for up to 8 services. In three samples of 200
  catalogs, it's the very best for over three quarters of them. Its wait is under 0.8% longer on average,
  and under 22% at worst. The same search tests that a service is read before its own topic where the pins
  allow, and NOTES.md has the case in which that can fall short.
- That a crash or a failing disk leaves the folder all old or all new is simulated, with about half of the
  single faults in each thorough run. If the disk fails just after the swap, a run may fail with the new
  files in place. Another test adds a file to the folder at each step of a save.
- A script runs the commands that share the files, and looks at groups and modes. It doesn't read the files
  from another account.

To run the proofs and the tests, use `stet prove --thorough` and `stet test --thorough --scripts`.
NOTES.md lists the rules that must always hold, and the finer ones that aren't given here.
