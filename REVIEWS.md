# Reviews

## 2027-01-07, at 9c2a263

### Bugs, worst first

**1. An early closing is accepted and ignored if the usual hours are in two parts, so a closed office
gets calls.** With this catalog, run `--at "2027-01-08 15:00"`, which is a Friday.

    id,topic,label,calls,phone,hours,fallback,pin
    permits,building,permits,100,555-0101,Mon-Fri 8am-12pm; Mon-Fri 1pm-5pm; Fri 8am-1pm,voicemail 7101,

- *Right:* line 2 is refused, with exit 1. NOTES.md refuses a day's two sets of hours if they overlap,
  unless its own only lengthen the usual ones. Friday's overlap the morning and drop the afternoon. The
  same hours written as `Mon-Fri 8am-12pm 1pm-5pm; Fri 8am-1pm` are refused.
- *Seen:* exit 0, no warning, and `1 | permits | transfer 555-0101`, two hours after the office closed.
  `Fri 8am-12pm` in place of `Fri 8am-1pm` does the same.

**2. Once the phone system's group has been given access to the folder, every later run fails.** Here
`daemon` stands for that group, and can be any but your own.

    phone-menus examples/city.csv --out line
    chgrp -R daemon line && chmod -R g+rX,o-rwx line
    phone-menus examples/city.csv --calendar examples/holidays.csv --out line

- *Right:* the second run replaces the folder. README.md says that `--out` can be an earlier run's, that
  each run resets its group and permissions, and to give the phone system access after each run.
- *Seen:* `can't write line: access is denied` and exit 2, even for root, who owns the folder. The old
  files stay, so the holidays never reach the phone system, and the message gives no hint of what to
  undo. Under `umask 027` the `chgrp` alone is enough. Runs work again once the group is changed back.

### For the owner to decide
Each was tried, and gave no warning unless it says so. Most are named in README.md or NOTES.md.
- **Other slips in hours still ring an empty office.** `Mon-Fri 08:00-12:00; Mon-Fri 01:00-05:00`
  transfers on Friday at 03:00. `Mon-Fri 8am-5pm; Fri 6pm-8pm` transfers on Friday at 15:00, even if the
  evening was meant to replace the day. `daily 10pm-6am; Sun 12am-2am` transfers on Sunday at 04:00.
- **Rows that share a number aren't compared.** A closed office that falls back to an `always` row with
  its own number is rung at night. A calendar's `office ID,closed` leaves the other row ringing that desk.
- **A phone number that lacks digits,** such as `555-01`, is passed on as written.
- **A file of yours is lost if it has a name that the program could have written,** such as a handmade
  `flows/period-99.json` in an earlier run's folder.
- **A rerun can lock the phone system out.** Under `umask 077`, a folder that everyone could read becomes
  private, and the run reports success.
- **`--operator` refuses a pin that the menus could keep.** An operator pinned to `1 0`, in a topic with
  one other service, works without the option. With it, that topic loses its menu and the run exits with 1.
- **A calendar's `topic NAME,closed` closes the operator too,** though it has left that topic's menu.
- **A catalog that's cut short at the end of a row** builds menus without the missing services.
- **A long calendar is heavy if offices keep many different hours.** With 60 services that open and close
  on assorted quarter hours, 365 differently named dates took 4 s and 1.3 GB of memory, and wrote 11,667
  flows (500 MB). 1,000 dates took 11 s and 3.5 GB.

### Tried, with nothing else found
- 1,840 random catalogs of up to 30 services, with pins, calendars, overnight hours, every
  `--max-choices`, and mostly an operator. About 1,440 were accepted. For those, every key in every written
  flow, the script, the waits, the edge minutes of ten dates and `--at` matched a separate model. Copying
  the printed keys into `pin` changed nothing. The rest were refused for their pins or for two choices.
- About 40 odd ways to write hours, wrong and oddly spaced `--operator` ids, the years 0000 and 9999, a
  byte-order mark, CRLF, semicolons, tabs, a catalog given twice, and HTML in labels.
- `--out` as a link, a file, a folder inside an earlier run's, and one with hidden or non-UTF-8 names. Six
  runs at once on one folder, a full standard output, and 1,000 services with an operator (2 s).
- Not tried: the chart in a browser.

### What's called proved
README.md named five functions that the proofs take on trust, and there's a sixth,
`date_schedule.period_at`. In a scratch copy it was made to count every office whose hours change as open.
All the claims were still proved, and that copy transferred calls to closed offices on Independence Day.
The tests do catch it. README.md now lists it.
