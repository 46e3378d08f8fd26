# Reviews

## 2027-01-06, after `--min-days`
One bug was found. It gives a wrong answer with no warning, but needs an unlikely file.

### Tried
- 2,000 random catalogs against a separate model, by country and by group with `--min-days`, and with
  a deal each. They had nested groups, odd names, a leap day and dates in the years 1 and 9999. Every
  window, reason, YES or NO, counteroffer and exit code agreed.
- Files that are missing, empty, cut short, doubled, linked, not UTF-8, or have a BOM, CRs, repeated
  headings, blank rows or stray quotes. Bad dates and values of N, escapes in a title, groups in a
  cycle or 50,000 deep, a closed output and a full disk.
- Size: 20,000 grants or 20,000 owned rows on one title, and 100 titles owned country by country,
  took at most 7 s. 200 titles with 326 large, overlapping groups took 4 s by country, and 46 s by
  group, for 500 MB of output.

### Bug: two stray quotes, one in the header, can hide a file's only row
Copy example/, and make holdbacks.csv these two lines:

    contract,title,territories,languages,media,start,end,"notes
    H-2",Night Ferry,France,French,all,2028-01-01,2028-12-31,

    avails FOLDER --title "Night Ferry" --territories France --languages French --media theatrical

- **Right answer:** the file is refused with exit 2, or 2028 is blocked by the holdback. Rule 10 of
  NOTES.md says that every row counts or stops the report. The limit on stray quotes in README.md
  doesn't apply, since both lines have all eight cells.
- **It printed** `2027-01-01 to 2033-12-31  available`, with exit 0. Adding
  `--sell exclusive --from 2028-01-01 --to 2028-12-31` gets `YES`.

An exclusive grant that's the only row of grants.csv is lost in the same way. With a second row after
it, the holdbacks file is refused.

### For the owner to decide
These do as README.md or NOTES.md says, but could cost you. The likeliest comes first.

1. **Should a column of owned.csv that's nearly `type` stop the report?** If it's headed
   `exclusivity`, `rights type`, `Type:` or `typ`, it's ignored, so every row is taken as exclusive. A
   right marked `nonexclusive` there shows as `available`, and `--sell exclusive` says `YES`, with no
   warning. The same goes for `type` with an invisible character in it.
2. **Should `--min-days` keep a scrap that touches a nonexclusive window?** This is the open question
   in NOTES.md, and it comes up at every short gap between two nonexclusive sales. If one ends on
   2028-12-31 and the next starts on 2029-01-04, `--min-days 90` still shows
   `2029-01-01 to 2029-01-03  available`. The ticket asks for that line to go, and no exclusive license
   of 90 days fits in it. Nothing marks it as short, so you'd still count its days by hand.
3. **Should stand-ins such as `TBD` be refused?** Two overlapping exclusive grants whose buyers are
   both `TBD`, or both a ditto mark, have no conflict, and the exit code is 0. Nor has a grant that
   overlaps a holdback, if both contracts are called `TBD`. The rights do stay blocked.
4. **Should a file with no line break at its end get a warning?** If groups.csv is cut short at
   `Europe,Benelux; DACH`, it's still valid. France is then out of every holdback on Europe, and is
   offered if it's owned by some other name, such as `all`.
5. **Should cells with line breaks be refused altogether?** That would close the limit on stray
   quotes in README.md. For now, under a header with six extra columns, these two rows are read as
   one, and H-3's year is shown as `available`:

       H-2,Night Ferry,France,all,all,2029-01-01,2029-12-31,"
       H-3,Night Ferry",France,French,all,2028-01-01,2028-12-31
