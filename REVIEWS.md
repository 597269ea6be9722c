# Reviews

## 2027-01-08, of 5acfdee

**No bug found.**

### What was tried
- 6,000 random plans and histories through the command, against a separate day-by-day model, with outages, soaks, former users and rewinding. Every report matched. The lists of blockers weren't compared.
- Odd files: byte-order marks, line endings, encodings, repeated keys and columns, look-alike columns, control characters, each file cut at every byte, the log or the events given twice, and 5,760 placements of two stray quotes. Also a link, pipes, a full disk and the report fed back in.
- The calendar's two ends, and periods of 2^56 days.
- The package, added to another project, on 11 logs. It accepted and refused the same kinds as the command.
- Three years of daily rows. 500 teams with 150 notices each take 1 s, and 5,000 teams with 12 notices and 5 replacements each take 13 s. A log with 100,000 former users takes 0.2 s.

### For the owner to decide
Each of these follows README.md or NOTES.md, but could hurt a team. All were seen, using the example's files with the changes given. The worst come first.

1. **A mistyped `former_before` lets an outage hit a team that was never told.** With `2072-01-01` and the row `2027-01-06,billing,5000`, billing is a former user on 2027-01-07, and the one-hour outage is permitted. Should a date after today be refused without `--rewind`? NOTES.md asks this too.
2. **A log that's cut short at the end of a row can permit removal.** Drop maps's extension, add a row without calls for each day through 2027-01-27, and end with `2027-01-27,ads,9`. On 2027-01-28 removal is 10 days off. Without that last row, it's permitted. The owner has ruled that any row logs its day, but here nobody chose to export part of one.
3. **`--rewind` drops a mistyped entry without a word.** Take the shortened files from 2, and add an open objection raised on `2027-12-20`, meant as 2026. That's refused, with a message that suggests `--rewind` and doesn't say which file or entry is meant. With the flag, removal is permitted, and the report doesn't say that anything was left out. Should it?
4. **A withdrawal with the wrong release date does nothing.** Add `{"name": "search-v2", "released": "2027-01-02", "withdrawn": "2027-01-02"}` to the replacements. The report is unchanged, and still permits the one-hour outage. Should one name with two release dates be pointed out?
5. **Stray quotes can hide a row that also lacks a cell.** Use the header `date,team,calls,note`, a row without calls for each day from 2027-01-22 to 2027-01-30, and these two lines:

       2027-01-31,ads,0,"see
       2027-01-31,maps,900"

   On 2027-02-01 removal is permitted, though maps called yesterday. It's valid CSV for a note of two lines, and has too few commas for NOTES.md's rule. With one more comma, or without the quotes, it's refused. Should cells that span lines be refused altogether?
6. **A missing day can make an outage count.** Give the one-hour outage `soak_days` of 7, hold it on 2027-01-05, set `former_before` to 2026-01-01, and let legacy call on 2023-05-02 and 2026-12-29. The outage doesn't count, and only the announcement is permitted. Lose the row for 2026-12-29, and legacy is a former user, so the outage counts.
7. **A name that has just been given an extension can still be a former user.** With `former_before` of 2026-01-01, a last call on 2023-05-02 and an extension granted on 2027-01-02, legacy holds removal back, but needs no notice before the one-hour outage.

### Harmless, but noticed
- An objection that's entered twice is listed twice.
- Two extra columns with the same name are refused, though NOTES.md says that extra columns are ignored. So is a very long row, as with a note of 2 MB.
