# Reviews

## 2027-01-08, of 5acfdee

**No bug found.**

### What was tried
- 6,000 random plans and histories through the command, against a separate day-by-day model, with outages, soaks, former users and rewinding. Every report matched. The lists of blockers weren't compared.
- Odd files: byte-order marks, line endings, encodings, repeated keys and columns, look-alike columns, control characters, each file cut at every byte, the log or the events given twice, and 5,760 placements of two stray quotes. Also a link, pipes, a full disk and the report fed back in.
- The calendar's two ends, and periods of 2^56 days.
- The package, added to another project, on 11 logs. It accepted and refused the same kinds as the command.
- Three years of daily rows. 500 teams with 150 notices each take 1 s, and 5,000 teams with 12 notices and 5 replacements each take 13 s. A log with 100,000 former users takes 0.2 s.

### For the owner to decide
Each of these follows README.md or NOTES.md, but could hurt a team. All were seen, using the example's files with the changes given. The worst come first.

1. **A mistyped `former_before` lets an outage hit a team that was never told.** With `2072-01-01` and the row `2027-01-06,billing,5000`, billing is a former user on 2027-01-07, and the one-hour outage is permitted. Should a date after today be refused without `--rewind`? NOTES.md asks this too.
2. **A log that's cut short at the end of a row can permit removal.** Drop maps's extension, add a row without calls for each day through 2027-01-27, and end with `2027-01-27,ads,9`. On 2027-01-28 removal is 10 days off. Without that last row, it's permitted. The owner has ruled that any row logs its day, but here nobody chose to export part of one.
3. **`--rewind` drops a mistyped entry without a word.** Take the shortened files from 2, and add an open objection raised on `2027-12-20`, meant as 2026. That's refused, with a message that suggests `--rewind` and doesn't say which file or entry is meant. With the flag, removal is permitted, and the report doesn't say that anything was left out. Should it?
4. **A withdrawal with the wrong release date does nothing.** Add `{"name": "search-v2", "released": "2027-01-02", "withdrawn": "2027-01-02"}` to the replacements. The report is unchanged, and still permits the one-hour outage. Should one name with two release dates be pointed out?
5. **Stray quotes can hide a row that also lacks a cell.** Use the header `date,team,calls,note`, a row without calls for each day from 2027-01-22 to 2027-01-30, and these two lines:

       2027-01-31,ads,0,"see
       2027-01-31,maps,900"

   On 2027-02-01 removal is permitted, though maps called yesterday. It's valid CSV for a note of two lines, and has too few commas for NOTES.md's rule. With one more comma, or without the quotes, it's refused. Should cells that span lines be refused altogether?
6. **A missing day can make an outage count.** Give the one-hour outage `soak_days` of 7, hold it on 2027-01-05, set `former_before` to 2026-01-01, and let legacy call on 2023-05-02 and 2026-12-29. The outage doesn't count, and only the announcement is permitted. Lose the row for 2026-12-29, and legacy is a former user, so the outage counts.
7. **A name that has just been given an extension can still be a former user.** With `former_before` of 2026-01-01, a last call on 2023-05-02 and an extension granted on 2027-01-02, legacy holds removal back, but needs no notice before the one-hour outage.

### Harmless, but noticed
- An objection that's entered twice is listed twice.
- Two extra columns with the same name are refused, though NOTES.md says that extra columns are ignored. So is a very long row, as with a note of 2 MB.

## 2027-01-08, a second review, of 4e28c6c

**One bug found.**

### Bug: if the log's dates have a time or a zone, stray quotes hide a complete row and permit removal
**Input.** The example's plan and events, `--today 2027-02-01`, and this log, whose last two notes are ditto marks:

    date,team,calls,note
    2027-01-22 00:00:00,,0,
    2027-01-23 00:00:00,,0,
    2027-01-24 00:00:00,,0,
    2027-01-25 00:00:00,,0,
    2027-01-26 00:00:00,,0,
    2027-01-27 00:00:00,,0,
    2027-01-28 00:00:00,,0,
    2027-01-29 00:00:00,,0,
    2027-01-30 00:00:00,,0,
    2027-01-31 00:00:00,ads,0,"
    2027-01-31 00:00:00,maps,900,"

**The right answer** is a refusal, with exit code 2. README.md says that "stray quotes can't hide a complete row inside another row's cell". NOTES.md refuses a cell of several lines that has a whole row's commas and a date that stands alone, and its rule 3 forbids removal the day after a call. With plain dates, this log is refused: `a cell runs on into another row, so look for a stray quote, on line 11`. Without the quotes, these dates are accepted, maps holds the feature open, and removal is 2027-02-11.

**What the program did.** It exited with 0 and no warning, and lost maps's 900 calls:

    Permitted stage:   removal (5 of 5)
    Earliest removal:  today
    Held open by:      no team

The same happens with dates written as `2027-01-31T00:00:00`, `2027-01-31Z` or `2027-01-31+01:00`, in any order of columns. Database exports often write a day with a midnight time. Through the package, README.md's `may_remove` is true. A team that was never told can vanish this way too, and then an outage is permitted. This isn't the first review's gap 5, since no row lacks a cell.

### What was tried
- 3,000 random histories through the command. Their 5,343 printed lists of blockers matched a separate model in order, wording and days left. Shuffling the events, and shuffling and doubling the log, changed no report.
- Each of those was then played forward a day at a time, doing what its report assumed. Every owed outage was first permitted on the day given, and counted. Removal came exactly on the date given, which never drifted.
- About 130 spellings of counts, dates, names, JSON values and options, and 1,920 placements of two stray quotes across five forms of date.
- 1,000 required stages; 20,000 replacements, objections, extensions or untold teams; 10 million rows; 5,000 columns; and 100,000 former users beside 500 teams. The slowest took 3.4 s.

### For the owner to decide
These are beside the first review's seven. Each follows README.md or NOTES.md, and was seen with the example's files and the changes given. The worst come first.

8. **An old gap in the log can hide an untold team, and the report never mentions it.** Add a row without calls for each day through 2027-01-31. On 2027-02-01 removal is permitted, and nothing says that 2026-12-29 is missing. With that day's row, `2026-12-29,billing,5000`, only the announcement is. Trimming the log does the same. Should the report list the missing days, and say where the log begins?
9. **Removal can be permitted between the runs of a monthly job.** Log every day from 2026-09-01 to 2027-02-14, with payroll calling on the 1st of each month. On 2027-02-15 removal is permitted and held open by no team, while the same report has `payroll  on 2027-02-01, after 30 days (5 returns in all)`. Should a team that has returned need a longer quiet run than the one that it broke?
10. **Withdrawing the replacement that teams moved to may give them no time.** Use the log from 8, without billing. Withdraw search-v2 on 2027-01-31, and add a v3 that was released on 2026-11-20. Removal is permitted the next day, and the report shows no withdrawal. Should one restart the clocks?
11. **West of UTC, an extension ends early on its last evening.** Let maps's extension run through 2027-01-07, tell payroll on 2026-11-02, and use a log without calls from 2026-12-28 to 2027-01-07. Run without `--today` at 20:56 on the 7th, at UTC-8, and removal is permitted "today". The report is dated the 8th, but doesn't say UTC. Should it?

### Harmless, but noticed
- The log accepts the four forms of date above, which no page mentions, and which the plan and `--today` refuse. It refuses `2027-01-06T00:00:00Z`.
- `ads` with an invisible U+200E after it is a second team that prints just like the first, as in `Held open by: ads, ads`.
