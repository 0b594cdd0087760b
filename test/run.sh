#!/bin/sh
# Tests the output and exit codes of the built program, $PROGRAM. It runs in an empty folder.
set -eu

printf 'ncols 4\nnrows 1\nxllcorner 0\nyllcorner 0\ncellsize 10\n0 0 15 0\n' > map.asc
printf 'name,x,y,height,range\nWest,5,5,10,100\n' > masts.csv
printf 'name,x,y,height\nAnn,35,5,15\n' > roofs.csv

"$PROGRAM" map.asc masts.csv roofs.csv --out out > /dev/null
grep -qx 'Ann,needs_pole,West,2.50,West,2.50' out/poles.csv

# A map may come through a pipe, as from a decompressor.
cat map.asc | "$PROGRAM" /dev/stdin masts.csv roofs.csv --out piped > /dev/null
diff -r out piped

# So may any input, though a named pipe's time changes as it's written to.
for file in map.asc masts.csv roofs.csv; do
  mkfifo "$file.pipe"
  timeout 60 sh -c "{ head -c 9 $file; sleep 0.1; tail -c +10 $file; } > $file.pipe" &
done
"$PROGRAM" map.asc.pipe masts.csv.pipe roofs.csv.pipe --out named > /dev/null
wait
diff -r out named

code=0
"$PROGRAM" map.asc masts.csv roofs.csv --out out --max-pole -1 2> err || code=$?
test "$code" = 2
grep -qF -- --max-pole err
