#!/bin/sh
# Runs the built program on a large catalog, with 250 countries, 40 languages and 8 media. Each
# title has 50 grants, but for the first, which has 2,000. Each is owned exclusively until 2030.
set -e
titles=${TITLES:-300}

awk -v titles="$titles" '
function pick(n) { return int(rand() * n) }
function period(year) {
  return sprintf("%d-%02d-01,%d-%02d-28", year, 1 + pick(12), year + 1 + pick(3), 1 + pick(12))
}
function scope(place) {
  place = pick(5) ? "C" pick(250) : "Region" pick(25)
  return place "," (pick(2) ? "all" : "L" pick(40)) ",M" pick(8) "; M" pick(8) "," period(2020 + pick(20))
}
BEGIN {
  srand(1)
  print "kind,name" > "names.csv"
  for (n = 0; n < 250; n++) print "country,C" n > "names.csv"
  for (n = 0; n < 40; n++) print "language,L" n > "names.csv"
  for (n = 0; n < 8; n++) print "medium,M" n > "names.csv"

  print "group,members\nWorld,all" > "groups.csv"
  for (region = 0; region < 25; region++) {
    members = ""
    for (n = 0; n < 15; n++) members = members "C" (region * 10 + n) % 250 ";"
    print "Region" region "," members > "groups.csv"
  }

  header = "contract,title,territories,languages,media,start,end"
  print header ",type" > "owned.csv"
  print header > "holdbacks.csv"
  print header ",buyer,type" > "grants.csv"
  for (title = 0; title < titles; title++) {
    print "title,T" title > "names.csv"
    print "A" title ",T" title ",World,all,all,2020-01-01,2030-12-31,exclusive" > "owned.csv"
    print "B" title ",T" title ",World,all,all,2020-01-01,perpetual,nonexclusive" > "owned.csv"
    print "H" title ",T" title "," scope() > "holdbacks.csv"
    for (n = 0; n < (title ? 50 : 2000); n++) {
      type = pick(3) ? "nonexclusive" : "exclusive"
      print "G" title "-" n ",T" title "," scope() ",Buyer " pick(500) "," type > "grants.csv"
    }
  }
}'

for view in country group; do
  start=$(date +%s)
  code=0
  "$PROGRAM" . --by "$view" > report 2> errors || code=$?
  echo "$titles titles by $view took $(( $(date +%s) - start )) s"

  # So many random grants are sure to contradict each other.
  [ "$code" = 1 ]
  [ "$(grep -c '^== ' report)" = "$titles" ]
  [ "$(grep -c '^  CONFLICT' report)" = "$(tr -cd 0-9 < errors)" ]
  grep -q 'CONFLICT.*owned exclusively$' report

  # At its largest, --min-days has to look at the neighbors of nearly every window on offer.
  start=$(date +%s)
  code=0
  "$PROGRAM" . --by "$view" --min-days 100000 > trimmed 2> errors || code=$?
  echo "$titles titles by $view with --min-days took $(( $(date +%s) - start )) s"

  [ "$code" = 1 ]
  [ "$(grep -c '' trimmed)" -lt "$(grep -c '' report)" ]
  staying='^== |^  CONFLICT|^ {6}.{26}(blocked|in part only)| to perpetual '
  [ "$(grep -E "$staying" trimmed | cksum)" = "$(grep -E "$staying" report | cksum)" ]
done

# The first deal meets every row, and few rows are in the way of the second.
for scope in '--from 2020-01-01' '--territories C7 --media M1 --from 2027-01-01 --to 2028-12-31'; do
  start=$(date +%s)
  code=0
  "$PROGRAM" . --sell exclusive $scope > answer 2> errors || code=$?
  echo "$titles titles with --sell exclusive $scope took $(( $(date +%s) - start )) s"

  [ "$code" = 1 ]
  [ "$(grep -c '^  CONFLICT' answer)" = "$(grep -c '^  CONFLICT' report)" ]
  [ "$(grep -cxE '  (YES|NO)' answer)" = "$titles" ]
  grep -qx "Can be sold: $(grep -cx '  YES' answer) of $titles" answer
done

# One more title has an answer that's known, and that lies in the last names of each kind.
echo 'title,Known' >> names.csv
echo 'A,Known,World except C64,all,all,2020-01-01,perpetual,exclusive' >> owned.csv
echo 'G,Known,C249,L39,M7,2030-01-01,2030-12-31,Kino,exclusive' >> grants.csv
"$PROGRAM" . --title Known > report
diff - report <<'END'
== Known ==

  Countries: World except C64; C249
    Languages: all listed | Media: all listed
      2020-01-01 to perpetual   available

  Countries: C249
    Languages: all listed except L39 | Media: all listed
      2020-01-01 to perpetual   available
    Languages: L39 | Media: all listed except M7
      2020-01-01 to perpetual   available
    Languages: L39 | Media: M7
      2020-01-01 to 2029-12-31  available
      2030-01-01 to 2030-12-31  blocked            G (exclusive to Kino)
      2031-01-01 to perpetual   available
END

"$PROGRAM" . --title Known --sell exclusive --territories 'all except C64' \
  --from 2029-01-01 --to 2030-06-30 > answer
diff - answer <<END
== Known ==

  NO
    G (exclusive to Kino) at grants.csv:$(grep -c '' grants.csv)
      in C249 | L39 | M7 | 2030-01-01 to 2030-06-30
    Only in: World except C64; C249
    Shorter: 2029-01-01 to 2029-12-31
    Later: 2031-01-01 to 2032-06-29

Can be sold: 0 of 1
END

# A report that can't be written mustn't pass for a whole one.
if [ -c /dev/full ]; then
  code=0
  "$PROGRAM" . --title T1 > /dev/full 2> errors || code=$?
  [ "$code" = 2 ]
fi
