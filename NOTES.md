# Notes

## Open questions
- **Holidays.** The spec speaks only of periods of the week, so the flows know nothing of dates.
  On a holiday they transfer callers as on any other day of that name.
- **Two rows with one phone number and different hours.** Each row is taken at its word, since one
  desk may handle passports on Tuesdays only. A mistaken row would ring an empty desk.
- **Which phone system reads the flows?** None is named, so they're plain JSON.
- **Volumes by time of day.** The catalog has one volume for each service, and the keys can't change
  at night, so the order is chosen for the wording that's heard while offices are open.

## Rules that must always hold
1. I can reach every service from the main menu, at any time of the week.
2. No menu offers me more than the allowed number of choices.
3. The keys that reach a service by day reach it by night too.
4. A pinned service is always at the keys that staff pinned it to.
5. I'm never transferred to a closed office, and an open office always takes its own calls.
6. At every minute of the week, exactly one call flow answers the line.
7. A run that fails leaves the last good files as they were, and no run removes a file of mine.
