#!/bin/sh
# Checks a small deal against 2,000 titles, each with an owned row for each of 250 countries and with
# 50 worldwide grants. It has to take seconds, and to print what it does with one row for all.
set -e

# Takes a new folder, how many owned rows a title has, their start, end and type, and the grants' type.
# YEAR stands for a year that's different in each country.
write_catalog() (
  mkdir "$1"
  cd "$1"
  awk -v rows="$2" -v terms="$3" -v type="$4" 'BEGIN {
    header = "contract,title,territories,languages,media,start,end"
    print "kind,name" > "names.csv"
    print "group,members" > "groups.csv"
    print header ",type" > "owned.csv"
    print header > "holdbacks.csv"
    print header ",buyer,type" > "grants.csv"
    for (n = 0; n < 250; n++) print "country,C" n > "names.csv"
    for (n = 0; n < 40; n++) print "language,L" n > "names.csv"
    for (n = 0; n < 8; n++) print "medium,M" n > "names.csv"
    for (title = 0; title < 2000; title++) {
      print "title,T" title > "names.csv"
      for (n = 0; n < rows; n++) {
        place = rows == 1 ? "all" : "C" n
        own = terms ~ /^YEAR/ ? (1750 + n) substr(terms, 5) : terms
        print "A,T" title "," place ",all,all," own > "owned.csv"
      }
      for (n = 0; n < 50; n++) {
        print "G" n ",T" title ",all,all,M" n % 8 ",2027-01-01,2027-12-31,B," type > "grants.csv"
      }
    }
  }'
)

ask() {
  code=0
  timeout 40 "$PROGRAM" "$1" --sell exclusive --territories C1 --languages L1 --media M1 \
    --from 2028-01-01 > "$1/answer" 2> "$1/errors" || code=$?
  echo "exit $code" >> "$1/answer"
}

# Takes the owned rows' terms, the grants' type, and the numbers of sellable titles and of conflicts.
check() {
  write_catalog whole 1 "$1" "$2"
  write_catalog split 250 "$1" "$2"
  ask whole
  start=$(date +%s)
  ask split
  echo "$1 took $(( $(date +%s) - start )) s, with $(tail -n 1 split/answer)"

  cmp whole/answer split/answer
  grep -qx "Can be sold: $3 of 2000" split/answer
  [ "$(grep -c CONFLICT split/answer)" = "$4" ]
  rm -r whole split
}

check 2020-01-01,perpetual,exclusive nonexclusive 2000 0
check YEAR-01-01,perpetual,exclusive nonexclusive 2000 0
check YEAR-01-01,2027-06-30,exclusive nonexclusive 0 100000
check YEAR-01-01,perpetual,nonexclusive exclusive 0 100000
