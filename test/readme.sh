#!/usr/bin/env bash
# Runs README.md's example as it's shown, with this test's build and port.
set -euo pipefail
project=$(dirname "$0")/..
ln -s "$project/example" example
export TMPDIR=$PWD

sed -n '/^```bash/,/^```$/p' "$project/README.md" |
  sed -e '/^```/d' -e '/^stet build/d' -e 's|^tmp/main|"$PROGRAM"|' -e "s/9000/$PORT/" >example.sh
bash example.sh | tee replies

# Its replies are those shown, apart from the dates.
without_dates() { sed -E 's/[0-9]{4}-[0-9]{2}-[0-9]{2}/DATE/g'; }
grep -q '"result":"quote".*"split"' replies
diff <(sed -n 's/^# //p' example.sh | without_dates) \
  <(grep -E '"result":"(booked|at_risk|moved|error)"' replies | without_dates)
