# Phone menus by demand

Builds a city's telephone menus from its service catalog. It groups the services by topic, puts the
common ones where they're heard soonest, and writes separate menus for closed hours and holidays.

    stet build && cp tmp/main tmp/phone-menus
    tmp/phone-menus examples/city.csv                   # prints the menus, and the wait for each service
    tmp/phone-menus examples/city.csv --out tmp/line    # also writes the files
    tmp/phone-menus examples/city.csv --calendar examples/holidays.csv --at "2027-07-05 10:00"

| Option | |
|-|-|
| `--calendar FILE` | Holidays and other dates with special hours. |
| `--operator ID` | A service to offer on key 0 of every menu. |
| `--out FOLDER` | The folder to write. It has to be new, empty or an earlier run's. |
| `--at "2027-07-05 10:00"` | Prints how each service's call ends at that minute, in place of the menus. |
| `--max-choices N` | The most choices in one menu, from 2 to 9. The default is 5. |
| `--words-per-minute N` | How fast the voice speaks. The default is 150. |
| `--greeting TEXT` | The first words of every call. The default sends emergencies to 911. |

It exits with 1 if no menus can be built from the catalog and the calendar, and with 2 for a wrong
option or a file that can't be read or written. An option that's given twice is a wrong one, even with
the same value, so keep all your dates in one calendar.

`--at` prints `KEYS | LABEL | ENDING` for each service, in the catalog's order. The ending is
`transfer NUMBER`, `voicemail NUMBER` or `message TEXT`. It doesn't affect the files.

**Keep your own files out of the output folder.** If it holds one, the run exits with 2 and changes
nothing, even if the file arrived while the new ones were being written. The final search for such files
comes after the new ones have been flushed to disk. **A file that arrives in the last instant, between
that search and the swap, is still lost.**

On a usual Linux disk, that instant doesn't grow with the time spent writing. It's two looks through the
old folder, which took about 1 ms for the sample city and 20 ms for 1,150 flows, and a second flush that
has none of the new files left to write, though it can wait for other programs' writes. On a network share
or a container's overlay, that flush visits each new file again. If the folder's name has over 238 bytes,
it's the only flush, and so takes longer.

## Letting the phone system read the files
**Each run makes the folder and its files anew,** so access that you give to them doesn't last. Give it
to a folder above them, which passes its group on. Here `daemon` stands for the phone system's group.
Do this once, as root or as a member of that group:

    mkdir phones && chgrp daemon phones && chmod 2750 phones

Then write into it each time, with a umask that lets the group read:

    (umask 027 && tmp/phone-menus examples/city.csv --out phones/line)

The group also has to be able to enter the folders above `phones`.

If the output folder itself has been given to another group, with permissions of its own, replacing it
would lock that group out. So the run exits with 2, keeps the old files, and gives the `chgrp` that
undoes it.

## The catalog
The catalog is a CSV file in UTF-8, with these eight columns in any order. Others are ignored.

    id,topic,label,calls,phone,hours,fallback,pin
    holes,streets,potholes,6200,555-0101,Mon-Fri 8am-5pm,voicemail 7101,1 1
    signals,streets,a broken signal,1100,555-0102,Mon-Fri 8am-5pm,transfer night,
    pools,parks,swimming pools,280,555-0103,closed,message Pools open in June.,
    night,(fallback only),the night crew,,555-0199,always,,

| Column | |
|-|-|
| `id` | A name for fallbacks to use. |
| `topic` | The menu that it belongs in. `(fallback only)` marks an office that's in no menu. |
| `label` | The words in "For …, press one." A topic is spoken in the same way. |
| `calls` | Its call volume over any span of time, the same for every row. |
| `phone` | The number to transfer to. |
| `hours` | `always`, `closed`, or days and times: `Mon-Fri 8am-12pm 1pm-5:30pm; Sat,Sun 09:00-13:00`. `daily 10pm-6am` runs overnight. A day that's named twice has both sets of hours, and is refused if its own overlap its usual ones and leave some out. |
| `fallback` | `message TEXT`, `voicemail NUMBER` or `transfer ID`. If that office is closed too, its own fallback is used. It can be blank if the office is always open. |
| `pin` | Blank, or the keys that it has to keep: `0` is on the main menu, and `2 1` is key 1 in a topic at key 2. |

**Write a whole day as `00:00-24:00`.** An office is closed at its closing minute, so a range from
midnight to 23:59, on either clock, is a bad row in a catalog or a calendar. Any other range is read as
written, so `6pm-11:59pm` is closed for the day's last minute.

**A shift belongs to the day on which it starts.** So `daily 10pm-6am; Sun 12am-2am` is accepted, and is
open on Sunday at 04:00, during Saturday's shift.

A menu that's too long ends with "For more options, press pound", so keys can look like `# 2 1`.
**Keys that aren't pinned can move whenever the catalog changes.** To keep the ones that you've
published, copy them into `pin`.

## The operator
With `--operator ID`, every menu and every page of one offers that service on 0, as in "For an operator,
press zero." It has no other key, so it leaves its topic's menu. An id that isn't in the catalog, or is a
fallback-only row's, is a wrong option.

The report gives its calls and wait at `0`, and just the keys and the label at each other 0. `--at` and
the chart list it once, and the chart says that 0 works in every menu.

**The 0 counts toward `--max-choices`,** so turning this on can add pages and move keys that aren't
pinned. Raise `--max-choices` by one to give each page its room back. The run exits with 1 if:
- another service's pin has a 0 in it, or pins fill a page and leave no room for the 0
- the operator has a pin that would no longer reach it. Leave its pin blank, or make it `0`
- `--max-choices` is 2, and there's more than one other service

## The calendar
The calendar is read as the catalog is, and has these four columns.

    date,name,offices,hours
    2027-12-24,Christmas Eve,all,8am-12pm
    2027-08-02 to 2027-08-06,repairs,topic streets,closed

| Column | |
|-|-|
| `date` | One date, or a range that includes both ends. A calendar covers at most 1,000 different dates. |
| `name` | The words in "It's closed today for …" and "For …, it's open today from 8 AM to noon." |
| `offices` | `all`, which includes fallback-only rows, `topic NAME` or `office ID`. |
| `hours` | `closed`, `usual`, or times such as `8am-12pm 1pm-3pm`, without days and never past midnight. |

On each date an office follows just one row: its own, else its topic's, else `all`. Its own row replaces
its hours, and so can open it. The other two only shorten its weekly hours, and **leave alone an office
that never closes.** A row governs from midnight to midnight, even across an overnight shift.

Fallbacks follow that date's hours. While an office whose hours have changed is closed, its callers hear
the row's name and that day's times in place of its weekly hours.

Two rows can't give one date for the same `offices`. Each bad row is reported by its line, and a calendar
that leaves some call nowhere to go is refused, with the first such date and time.

## The files
- `schedule.json` says which flow answers on each `day`, `from` one time to just before `until`.
  Then come entries with a `date` in place of `day`, in time order. They cover the whole of each date on
  which some office's hours change, and **the phone system has to follow them** in place of its weekday's.
- `flows/period-01.json` and so on have a call flow for each set of offices that are open together.
  The week's come first, and then any more that the dates need.
  Play the `greeting`, and go to `menus[0]`. A menu plays its `say`, and the caller's key picks one of
  its `choices`, whose `next` is a position in `menus` or in `services`. A service plays its `say`,
  and its `then` is a `transfer`, a `voicemail` or `hang_up`.
- `script.txt` has each line to record, with the name of its clip. A name depends only on the words,
  so after a change you record just the new ones.
- `chart.html` is a page for operators to print: keys, numbers, hours, fallbacks, the calendar's rows
  and an A to Z index.

## How the order is chosen
A caller is taken to hear each menu up to the right choice, and to spend 2 seconds on each key. The
wait leaves out the greeting, and uses the wording of open hours. The search moves services up to the
main menu and reorders choices while that cuts the average wait. It may miss the very best layout.

## How sure it is
**Checked on every run,** before anything is written: every service is reachable, no menu has too many
choices, and every pin leads to its service. With `--operator`, every menu has a 0 that leads to the
operator, and no other key does. It's proved that no flow is built without that check.
If the check failed, the program would stop with a panic. That it always passes is only tested.

**Proved,** of the flows and the schedule before they're written as JSON:
- A service has the same keys in every flow. That the voice names those keys is only tested.
- Every minute of every date belongs to exactly one flow.
- A calendar leaves the keys, the weekly schedule and the weekly flows as they'd be without it, and
  overrides no date that it doesn't list.
- Who is open on a date is as "The calendar" says. So only an office's own row can open it outside its
  weekly hours, or close it if it's always open.
- A call is only transferred to the number of an office that's open at that minute of that date. If two
  rows share a number, it's enough that one of them is open.
- A service whose office is open is always transferred to that office.
- A closed office's caller gets the first open office, mailbox or message in its chain of fallbacks,
  however long that is. A message is played in its own words, as the last thing before hanging up.
- Once its rows have been read, a catalog is refused only because of its pins, because two choices
  leave no room beside the operator, or because some call, at some minute, has nowhere to go. That a
  refusal of pins is fair is only tested.
- Once its rows have been read, a calendar is refused only because some call has nowhere to go.

**Proved,** of the whole command: its only change to any file is to replace a folder, after the line
has been built and a search for other people's files in that folder has found none. A second search,
after the step that flushes the new files, has to find none too. Once the save has reported success, the
run doesn't fail. The search, the flush and the save themselves are only tested.

**Where the proofs stop.** They begin with the catalog, the calendar and the options as they were read,
so hours that are misread can still send a call to a closed office. They don't rule out a panic. And they
take six small steps on trust, which are only tested:
- following keys through the menus
- putting an office's shifts together, to say whether it's open
- finding a date's place in the week
- picking out the calendar's rows for a date
- listing the offices that are open at one minute of a date with special hours
- looking a moment up in the schedule

**Only tested:**
- *Reading the catalog, and writing the files.* Tests dial every key in the written flows of generated
  catalogs, which have up to 8 rows with pins, fallback-only offices and hours that change at any
  minute. Each call's keys, words and ending, and the opening hours that it speaks, are compared with
  a plain model. The chart and the script are compared with the flows, as are the sample city's
  printed keys. No test looks at the chart in a browser.
- *Reading the calendar, and what's said and written for its dates.* Generated calendars have up to 8
  rows over nine dates. Every call on those dates is compared with a plain model, with the hours that it
  speaks, and so are the dates in the schedule, their order, and the first dead end. No new flow repeats
  another. The chart's calendar rows are tried on one example.
- *That `--at` says what the files would do.* It's compared with the written files at the first and last
  minute of each entry, on those calendars.
- *That 0 sounds and ends the same in every menu of the written flows,* on those calendars. Finding the
  operator by its id, its own pin, and how the report, `--at` and the chart show it are tried on examples.
- *That hours are read as they were meant, or refused.* Generated days have am or pm left off any of
  their times, or their own hours beside up to five parts of usual ones. Some slips still pass, such as
  `01:00-05:00` for the afternoon, and a day's own hours that were meant to replace ones that they don't
  overlap. REVIEWS.md has others.
- *That no two choices in a menu have the same words,* with names that are drawn to clash.
- *That pins are refused only when no menus could keep them.* Freely chosen pins, for up to 16
  services with or without an unpinned operator, are compared with a count of the room in each menu.
- *That a service is read before its own topic,* or else is named in a warning. This is compared with
  a search of every layout, for up to 8 services. NOTES.md has the case in which it can fall short.
- *The waits, and the quality of the order.* On 200 catalogs of 5 to 8 services, the order is the very
  best in 158. Its wait is under 0.8% longer on average, and under 16% at worst. On 200 more with two
  pins each, that's 188, 0.6% and 22%, and on 200 with an operator it's 176, 0.4% and 11%. Larger
  catalogs aren't compared.
- *That a crash or a failing disk leaves the folder all old or all new.* Each test run tries about
  half of the single faults. If the disk fails just after the swap, the run may fail with
  the new files in place.
- *That a file which arrives during a save is kept.* One is added at each of a small run's file operations.
- *That the commands above share the files, run after run.* A script runs them, and looks at groups and
  modes. It doesn't read the files from another account.
- *That a repeated option is refused.* Each of the seven is tried.
