#!/bin/sh
# Runs the built program on a folder that's a link. The copy a/ holds back France for 2030, and b/
# grants it instead.
set -e

header=contract,title,territories,languages,media,start,end
france='Night Ferry,France,all,all,2030-01-01,2030-12-31'
mkdir a
printf 'kind,name\ntitle,Night Ferry\ncountry,France\nlanguage,French\nmedium,TV\n' > a/names.csv
echo group,members > a/groups.csv
printf '%s\n' "$header" "A-1,$france" > a/owned.csv
echo "$header,buyer,type" > a/grants.csv
echo "$header" > a/holdbacks.csv
cp -R a b
echo "H-2,$france" >> a/holdbacks.csv
echo "G-1,$france,Kino,exclusive" >> b/grants.csv
ln -s a rights

ask() { "$PROGRAM" "$1" --sell exclusive --from 2030-01-01 --to 2030-12-31; }
ask rights > answer_a
ask b > answer_b
grep -q H-2 answer_a
grep -q G-1 answer_b

# The link is switched back and forth nonstop, for as long as this script wants it to be.
touch switching
trap 'rm -f switching; wait' EXIT
while [ -e switching ] && kill -0 $$; do ln -sfn b rights; ln -sfn a rights; done &
for _ in $(seq 500); do
  code=0
  ask rights > answer 2> errors || code=$?
  case $code in
    0) cmp -s answer answer_a || diff answer answer_b ;;
    2) [ ! -s answer ] ;;
    *) cat errors; exit 1 ;;
  esac
done
rm switching
wait

# A file may be a named pipe.
mv a/holdbacks.csv holdbacks
mkfifo a/holdbacks.csv
timeout 30 cp holdbacks a/holdbacks.csv &
ask rights | diff - answer_a
wait
