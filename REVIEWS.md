# Reviews
Each describes the program as it was then. The ticket "Four ways to a wrong YES, and a slow deal" dealt
with the four bugs of the two reviews of 2027-01-06, and with the first question of each. The owner
left their other questions as the program has them.

## 2027-01-06, after `--min-days`
One bug was found. It gives a wrong answer with no warning, but needs an unlikely file.

### Tried
- 2,000 random catalogs against a separate model, by country and by group with `--min-days`, and with
  a deal each. They had nested groups, odd names, a leap day and dates in the years 1 and 9999. Every
  window, reason, YES or NO, counteroffer and exit code agreed.
- Files that are missing, empty, cut short, doubled, linked, not UTF-8, or have a BOM, CRs, repeated
  headings, blank rows or stray quotes. Bad dates and values of N, escapes in a title, groups in a
  cycle or 50,000 deep, a closed output and a full disk.
- Size: 20,000 grants or 20,000 owned rows on one title, and 100 titles owned country by country,
  took at most 7 s. 200 titles with 326 large, overlapping groups took 4 s by country, and 46 s by
  group, for 500 MB of output.

### Bug: two stray quotes, one in the header, can hide a file's only row
Copy example/, and make holdbacks.csv these two lines:

    contract,title,territories,languages,media,start,end,"notes
    H-2",Night Ferry,France,French,all,2028-01-01,2028-12-31,

    avails FOLDER --title "Night Ferry" --territories France --languages French --media theatrical

- **Right answer:** the file is refused with exit 2, or 2028 is blocked by the holdback. Rule 10 of
  NOTES.md says that every row counts or stops the report. The limit on stray quotes in README.md
  doesn't apply, since both lines have all eight cells.
- **It printed** `2027-01-01 to 2033-12-31  available`, with exit 0. Adding
  `--sell exclusive --from 2028-01-01 --to 2028-12-31` gets `YES`.

An exclusive grant that's the only row of grants.csv is lost in the same way. With a second row after
it, the holdbacks file is refused.

### For the owner to decide
These do as README.md or NOTES.md says, but could cost you. The likeliest comes first.

1. **Should a column of owned.csv that's nearly `type` stop the report?** If it's headed
   `exclusivity`, `rights type`, `Type:` or `typ`, it's ignored, so every row is taken as exclusive. A
   right marked `nonexclusive` there shows as `available`, and `--sell exclusive` says `YES`, with no
   warning. The same goes for `type` with an invisible character in it.
2. **Should `--min-days` keep a scrap that touches a nonexclusive window?** This is the open question
   in NOTES.md, and it comes up at every short gap between two nonexclusive sales. If one ends on
   2028-12-31 and the next starts on 2029-01-04, `--min-days 90` still shows
   `2029-01-01 to 2029-01-03  available`. The ticket asks for that line to go, and no exclusive license
   of 90 days fits in it. Nothing marks it as short, so you'd still count its days by hand.
3. **Should stand-ins such as `TBD` be refused?** Two overlapping exclusive grants whose buyers are
   both `TBD`, or both a ditto mark, have no conflict, and the exit code is 0. Nor has a grant that
   overlaps a holdback, if both contracts are called `TBD`. The rights do stay blocked.
4. **Should a file with no line break at its end get a warning?** If groups.csv is cut short at
   `Europe,Benelux; DACH`, it's still valid. France is then out of every holdback on Europe, and is
   offered if it's owned by some other name, such as `all`.
5. **Should cells with line breaks be refused altogether?** That would close the limit on stray
   quotes in README.md. For now, under a header with six extra columns, these two rows are read as
   one, and H-3's year is shown as `available`:

       H-2,Night Ferry,France,all,all,2029-01-01,2029-12-31,"
       H-3,Night Ferry",France,French,all,2028-01-01,2028-12-31

## 2027-01-06, a second look
Three more bugs were found: two wrong answers in unlikely situations, and one slow case. The first
question for the owner is likelier to cost you than any of them. The code hasn't changed since the
review above, so its bug and questions still stand.

### Tried
- 3,000 random catalogs with a `--buyer` deal each, against a separate model of the lines that cite
  rows. The files had shuffled columns, notes of several lines, spacer rows, CRLF, and names in mixed
  case, spacing and forms of accent. The file, line and rights of every conflict (48,457 in all),
  obstacle and `Already sold` agreed, as did each YES or NO, count of conflicts and exit code.
- Titles such as `Paris, Texas`, `-30-` and `all`, and in Greek, Persian and Turkish. Invisible
  characters in names. Options that are repeated, empty or lack a value, and odd folder names.
- One catalog inside another, one file copied over another, and files or the folder replaced during
  a run.
- Size: many owned rows together with many worldwide grants.

The small cases below start from a copy of example/, and ask for this deal:

    avails FOLDER --title "Night Ferry" --territories France --sell exclusive \
      --from 2030-01-01 --to 2030-12-31

### Bug 1: a row that's added to a header with no line break is lost
Start with a file that has only its header, with an extra column last and no line break, and add a row:

    printf 'contract,title,territories,languages,media,start,end,notes' > holdbacks.csv
    echo 'H-2,Night Ferry,France,French,all,2030-01-01,2030-12-31,' >> holdbacks.csv

- **Right answer:** exit 2, or `NO`. By rule 10, every row counts or stops the report.
- **It printed** `YES`, with exit 0, and the report shows that year as `available`.

Unlike the earlier review's bug, this needs no quote. An exclusive grant is lost in the same way. The
file is refused once a second row is added, or if its last column is `end`.

### Bug 2: switching the folder's link during a run can give a YES that neither version gives
In one copy, hold back France for the deal's year. In another, grant it exclusively instead. Make
FOLDER a link, and switch it between the two by an atomic rename, as a job that publishes a new
catalog might.

- **Right answer:** `NO`, as each copy gives, or exit 2. The right is never free (rule 1).
- **It printed** `YES`, with exit 0 and no warning, in 209 of 1,000 runs while the link was switched
  nonstop. Another 480 were refused with exit 2.

One real switch would seldom fall in the moment when the files are read. Replacing the files one at a
time in a plain folder, with the right always blocked by one of them, gave `NO` in all of 1,000 runs.

### Bug 3: a small deal takes over a minute if titles are owned by country and granted worldwide
This has README.md's numbers of titles, grants and names, but an owned row for each country. Run it
in an empty folder:

    awk 'BEGIN { h = "contract,title,territories,languages,media,start,end"
      print "kind,name" > "names.csv"; print "group,members" > "groups.csv"
      print h > "owned.csv"; print h > "holdbacks.csv"; print h ",buyer,type" > "grants.csv"
      for (n = 0; n < 250; n++) print "country,C" n > "names.csv"
      for (n = 0; n < 40; n++) print "language,L" n > "names.csv"
      for (n = 0; n < 8; n++) print "medium,M" n > "names.csv"
      for (t = 0; t < 2000; t++) {
        print "title,T" t > "names.csv"
        for (n = 0; n < 250; n++) print "A,T" t ",C" n ",all,all,2020-01-01,perpetual" > "owned.csv"
        for (n = 0; n < 50; n++)
          print "G" n ",T" t ",all,all,M" n % 8 ",2027-01-01,2027-12-31,B" n ",nonexclusive" > "grants.csv"
      } }'
    avails . --sell exclusive --territories C1 --languages L1 --media M1 --from 2028-01-01

- **Right answer:** the same output in seconds. The ticket for deals says "Checking 2,000 titles
  should take seconds", and with one owned row for `all` per title, the same 54 KB takes 2 s.
- **It took** 71 s. A like catalog with a different start in each country took 89 s, but 2 s when
  each grant was for one country.

The report can be slow on a small catalog too. Ten titles, each with 50 worldwide grants and an owned
row for each country, each language and each medium, with staggered starts, took 44 s to print 18 MB.

### For the owner to decide
The likeliest comes first.

1. **Should text under an empty heading stop the report?** If you type a group's members across a
   spreadsheet's columns, it saves groups.csv like this:

       group,members,,
       Benelux,Belgium,Netherlands,Luxembourg
       DACH,Germany; Austria; Switzerland,,
       Europe,all except Canada,,

   Benelux is then Belgium alone. With Benelux held back for 2030, the deal for the Netherlands gets
   `YES`, with no warning. README.md says that other columns are ignored. NOTES.md says that no two
   may have the same name, but two empty headings are accepted.
2. **Should `--by group` say that it leaves out the countries that are in no group?** A title that's
   owned and available only in such a country says `No owned rights to show.` And
   `--territories "Benelux; Canada"` drops Canada without a word. Rule 3 makes no exception for that.
3. **Should a group after `except` be refused if it's partly outside the list?** A holdback of
   `DACH except Austria; Francophone`, where Francophone was meant to be added, is accepted because
   both groups have Switzerland. It holds back Germany alone, and the deal for France gets `YES`.
4. **Should invisible characters in a name be ignored?** A holdback whose `Night Ferry` was pasted
   with a zero-width space is refused as not in names.csv, though it looks the same. If you then paste
   it there too, it's a second title, and the real one is offered. A country with a left-to-right
   mark is printed with a replacement character, so its `Only in:` is refused when you paste it back.
5. **Should a line break in a list be refused?** It counts as a space. So a holdback with `French` and
   `Creole` on two lines of a cell holds back only `French Creole`, if that's a language too.
6. **Should Turkish capitals match?** README.md says that case doesn't matter, but `--buyer DİGİTURK`
   isn't `Digiturk`, so its renewal gets `NO`, with its own grant in the way.
