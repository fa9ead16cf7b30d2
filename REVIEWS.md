# Reviews

## 2027-01-07, at 9c2a263

### Bugs, worst first

**1. An early closing is accepted and ignored if the usual hours are in two parts, so a closed office
gets calls.** With this catalog, run `--at "2027-01-08 15:00"`, which is a Friday.

    id,topic,label,calls,phone,hours,fallback,pin
    permits,building,permits,100,555-0101,Mon-Fri 8am-12pm; Mon-Fri 1pm-5pm; Fri 8am-1pm,voicemail 7101,

- *Right:* line 2 is refused, with exit 1. NOTES.md refuses a day's two sets of hours if they overlap,
  unless its own only lengthen the usual ones. Friday's overlap the morning and drop the afternoon. The
  same hours written as `Mon-Fri 8am-12pm 1pm-5pm; Fri 8am-1pm` are refused.
- *Seen:* exit 0, no warning, and `1 | permits | transfer 555-0101`, two hours after the office closed.
  `Fri 8am-12pm` in place of `Fri 8am-1pm` does the same.

**2. Once the phone system's group has been given access to the folder, every later run fails.** Here
`daemon` stands for that group, and can be any but your own.

    phone-menus examples/city.csv --out line
    chgrp -R daemon line && chmod -R g+rX,o-rwx line
    phone-menus examples/city.csv --calendar examples/holidays.csv --out line

- *Right:* the second run replaces the folder. README.md says that `--out` can be an earlier run's, that
  each run resets its group and permissions, and to give the phone system access after each run.
- *Seen:* `can't write line: access is denied` and exit 2, even for root, who owns the folder. The old
  files stay, so the holidays never reach the phone system, and the message gives no hint of what to
  undo. Under `umask 027` the `chgrp` alone is enough. Runs work again once the group is changed back.

### For the owner to decide
Each was tried, and gave no warning unless it says so. Most are named in README.md or NOTES.md.
- **Other slips in hours still ring an empty office.** `Mon-Fri 08:00-12:00; Mon-Fri 01:00-05:00`
  transfers on Friday at 03:00. `Mon-Fri 8am-5pm; Fri 6pm-8pm` transfers on Friday at 15:00, even if the
  evening was meant to replace the day. `daily 10pm-6am; Sun 12am-2am` transfers on Sunday at 04:00.
- **Rows that share a number aren't compared.** A closed office that falls back to an `always` row with
  its own number is rung at night. A calendar's `office ID,closed` leaves the other row ringing that desk.
- **A phone number that lacks digits,** such as `555-01`, is passed on as written.
- **A file of yours is lost if it has a name that the program could have written,** such as a handmade
  `flows/period-99.json` in an earlier run's folder.
- **A rerun can lock the phone system out.** Under `umask 077`, a folder that everyone could read becomes
  private, and the run reports success.
- **`--operator` refuses a pin that the menus could keep.** An operator pinned to `1 0`, in a topic with
  one other service, works without the option. With it, that topic loses its menu and the run exits with 1.
- **A calendar's `topic NAME,closed` closes the operator too,** though it has left that topic's menu.
- **A catalog that's cut short at the end of a row** builds menus without the missing services.
- **A long calendar is heavy if offices keep many different hours.** With 60 services that open and close
  on assorted quarter hours, 365 differently named dates took 4 s and 1.3 GB of memory, and wrote 11,667
  flows (500 MB). 1,000 dates took 11 s and 3.5 GB.

### Tried, with nothing else found
- 1,840 random catalogs of up to 30 services, with pins, calendars, overnight hours, every
  `--max-choices`, and mostly an operator. About 1,440 were accepted. For those, every key in every written
  flow, the script, the waits, the edge minutes of ten dates and `--at` matched a separate model. Copying
  the printed keys into `pin` changed nothing. The rest were refused for their pins or for two choices.
- About 40 odd ways to write hours, wrong and oddly spaced `--operator` ids, the years 0000 and 9999, a
  byte-order mark, CRLF, semicolons, tabs, a catalog given twice, and HTML in labels.
- `--out` as a link, a file, a folder inside an earlier run's, and one with hidden or non-UTF-8 names. Six
  runs at once on one folder, a full standard output, and 1,000 services with an operator (2 s).
- Not tried: the chart in a browser.

### What's called proved
README.md named five functions that the proofs take on trust, and there's a sixth,
`date_schedule.period_at`. In a scratch copy it was made to count every office whose hours change as open.
All the claims were still proved, and that copy transferred calls to closed offices on Independence Day.
The tests do catch it. README.md now lists it.

## 2027-01-07, second review, at 16a8cb6
The code hasn't changed since the review above, so its two bugs are still open. The two here are smaller.

### Bugs, worst first

**1. A file that's put in the output folder while a run is saving is deleted, with no warning.** The
second line stands for someone who copies a recording in at that moment.

    phone-menus examples/city.csv --out line
    (until [ -e .partial-tree-of-line ]; do :; done; echo mine > line/greeting.wav) &
    phone-menus examples/city.csv --calendar examples/holidays.csv --out line

- *Right:* `greeting.wav` survives. NOTES.md's rule 7 says that no run removes a file of mine. If it's
  there before the run starts, the run is refused.
- *Seen:* exit 0, and the file is gone, in five tries out of five. It takes bad luck: the gap was 5 ms for
  this calendar, 80 ms for one of 1,000 dates, and half a second for a run that wrote 5,724 flows.

**2. Hours that only lengthen a day's usual ones are refused, if they also name a day that has none.**

    id,topic,label,calls,phone,hours,fallback,pin
    permits,building,permits,100,555-0101,"Mon-Fri 8am-5pm; Wed,Sat 8am-7pm",voicemail 7101,

- *Right:* it's accepted. NOTES.md allows an overlap if "the day's own hours only lengthen the usual ones,
  as `Wed 8am-7pm` would, or last all day". `Mon-Fri 8am-5pm; Wed 8am-7pm; Sat 8am-7pm` is accepted.
- *Seen:* `line 2: hours: Wed has two sets of hours that overlap: give it just one`, and exit 1.
  `Mon-Fri 8am-5pm; Fri-Sun 00:00-24:00` is refused in the same way.

### For the owner to decide
Each was tried, and gave no warning unless it says so.
- **A second `--calendar` replaces the first.** With `--calendar examples/holidays.csv --calendar snow.csv`,
  the schedule has only the snow day, and Independence Day's callers are transferred to closed offices.
  Many commands let the last option win, but no page here says so. A second `--operator` wins too.
- **Two ditto marks swallow a row.** A `"` by itself, in the same column of two rows, is valid CSV for one
  long cell. In a catalog's extra `notes` column, the second row's service vanishes. As the `name` of
  2027-11-26 and 2027-11-27 in a calendar, the 27th isn't closed, and on the 26th callers hear "It's closed
  today for ,all,closed 2027-11-27,." It takes a file that's typed by hand.
- **The wrong am or pm rings an empty office.** `Mon-Fri 9am-12am`, meant for noon, transfers at 22:00.
  `12am-5pm`, `8am-5am`, `8pm-5pm` and `08:00-12:00 13:00-05:00` all transfer at 03:00.
- **`daily 00:00-23:59` doesn't count as never closing,** so a calendar's `all,closed` sends a police line
  with those hours to its voicemail for the whole day.
- **The chart doesn't give the topic of a service on the main menu.** In the sample city, `topic parks,closed`
  also closes "a fallen or damaged tree" and "classes and camps", which the chart doesn't show under parks.
- **Pinning every published key can leave no room to grow.** With the sample city's keys all copied into
  `pin`, a service in a new topic is refused, with a message, until `--max-choices` is raised.
- **A closed operator is worded oddly:** the sample city says "To leave a message about an operator, press
  zero" at night.

### Tried, with nothing else found
- The order of larger menus, which the tests don't compare: 400 catalogs of 9 to 60 services, some with an
  operator. A separate search, starting from the program's layout, did better by 0.1% on average and 8% at most.
- A year's changes to 3,000 catalogs: some or all printed keys pinned, new volumes, and services added and
  removed. Every pin was kept, the chart's keys, numbers and index matched `--at`, and just the services
  that follow their topic were warned of. Only added services led to a refusal. Among 20,000 such catalogs,
  no warning turned up that another layout would have avoided, apart from the case that NOTES.md names.
- Up to 1,000 services in many small topics, with tied or zero volumes (under a second each).
- A run killed by four signals while saving, or stopped by a file size limit: the old files stay, and the
  next run tidies up. A folder that's read-only or in a setgid folder, `--out` ending in `/`, `/.` or `/..`,
  the report redirected into that folder, and a closed standard output.
- A catalog from a pipe, `pin` as the first column with `#` in it, bare CR line ends, Latin-1, an unclosed
  quote, options past their limits, and about 30 more ways to write hours.
- Still not tried: the chart in a browser, since none is installed.
