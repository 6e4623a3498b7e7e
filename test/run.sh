#!/bin/sh
# Tests the output and exit codes of the built program, $PROGRAM. It runs in an empty folder.
set -eu

# Runs a command, saves what it prints in the files out and err, and checks its exit code.
expect_exit() {
  expected_code=$1
  shift
  code=0
  "$@" > out 2> err || code=$?
  if [ "$code" != "$expected_code" ]; then
    echo "$*: expected exit code $expected_code, but got $code: $(cat err)"
    exit 1
  fi
}

expect_text() {
  grep -qF -- "$2" "$1" || { echo "expected '$2' in $1, but got: $(cat "$1")"; exit 1; }
}

cat > tickets.csv <<'END'
id,status,queue,assignee,customer,priority,age_days,replies
T1,open,billing,ann,Acme,1,10,2
T2,open,network,,Zoë & Co,4,0,0
T3,new,,,,,,
END

echo 'customer = "Zoë & Co" or priority is blank' > flat
expect_exit 0 "$PROGRAM" flat --tickets tickets.csv --out saved
expect_text out 'matches 2 of 3 sample tickets: T2, T3'
printf 'FILTER/1 2\ncustomer:eq:Zo%%C3%%AB%%20%%26%%20Co\npriority:blank\n' > expected
cmp expected saved

expect_exit 2 "$PROGRAM" missing --tickets tickets.csv --out saved
expect_text err 'no such file or folder'
cmp expected saved

expect_exit 0 "$PROGRAM" --help
expect_text out usage

# A filter that was saved counts as saved, even if the summary can't be printed.
if [ -e /dev/full ]; then
  expect_exit 0 sh -c '"$PROGRAM" flat --tickets tickets.csv --out unannounced > /dev/full'
  expect_text err "the filter was saved, but the summary was lost"
  cmp expected unannounced
fi

# A backup may be in another folder, and the inputs may still be pipes.
mkdir backups
printf 'not a filter\377' > earlier
cp earlier saved
chmod 600 saved
cat flat | expect_exit 0 "$PROGRAM" /dev/stdin --tickets tickets.csv --out saved --backup backups/./old
expect_text out 'moved the earlier filter to backups/./old'
cmp expected saved
cmp earlier backups/old
ls -l backups/old > listing
expect_text listing '-rw-------'

# It may not be --out or an input under another name.
ln -s saved symbolic
ln tickets.csv hard
for name in symbolic hard backups/../flat "$PWD/saved"; do
  expect_exit 2 "$PROGRAM" flat --tickets tickets.csv --out saved --backup "$name"
  expect_text err 'flatten-filter: --backup is --out or one of the inputs'
done

# Nor is a filter said to have moved to a place that keeps nothing.
cp earlier saved
expect_exit 2 "$PROGRAM" flat --tickets tickets.csv --out saved --backup /dev/null
cmp earlier saved

# A device holds no earlier filter, so it isn't read, and doesn't push a backup out.
for device in /dev/null /dev/zero; do
  expect_exit 2 "$PROGRAM" flat --tickets tickets.csv --out "$device" --backup backups/old
  expect_text err "$device: it's a pipe, a socket or a device"
  cmp earlier backups/old
done

# Runs that save to one file at once take turns, so every version ends up somewhere.
cp expected shared
for run in 1 2 3 4 5 6 7 8; do
  echo "replies = $run" > "condition$run"
  "$PROGRAM" "condition$run" --tickets tickets.csv --out shared --backup "version$run" > "out$run" &
done
wait
[ "$(cat out? | grep -c '^moved the earlier filter')" = 8 ]
[ "$(cksum shared version? | cut -d ' ' -f 1 | sort -u | wc -l)" -eq 9 ]
