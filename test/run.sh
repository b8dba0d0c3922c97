#!/bin/sh
# Runs examples/careers.txt on the built program, $PROGRAM, and queries it.
set -eu
project=$(dirname "$0")/..

"$PROGRAM" init office --page-size 512
"$PROGRAM" run office "$project/examples/careers.txt" > committed
test "$(grep -c 'committed at' committed)" = 7

"$PROGRAM" scan office --to emp/002 --at 1985-06-30 > out
"$PROGRAM" get office emp/003 >> out
"$PROGRAM" history office emp/003 >> out
"$PROGRAM" changes office --since 1989-04-06 --until 1990-04-05 >> out
"$PROGRAM" export office --from emp/002 --to emp/002 --since 1989-04-06 >> out
echo seal | "$PROGRAM" run office >> out
"$PROGRAM" get office emp/001 --at 2000-01-01 >> out

printf '%b\n' \
  'emp/001\tAda Quill, clerk, grade 2' \
  'emp/002\tBram Oake, driver, grade 3' \
  '# 2 records; 2 pages visited: 1 current, 1 sealed' \
  'emp/003\tCleo Marsh, head nurse, grade 7' \
  '# 1 record; 2 pages visited: 2 current, 0 sealed' \
  '1979-04-02T00:00:00.000Z\tput\tCleo Marsh, nurse, grade 3' \
  '2015-12-31T00:00:00.000Z\tput\tCleo Marsh, head nurse, grade 7' \
  '# 2 versions; 3 pages visited: 2 current, 1 sealed' \
  '1989-09-30T00:00:00.000Z\temp/001\tchanged\tAda Quill, senior clerk, grade 4' \
  '1989-09-30T00:00:00.000Z\temp/002\tdeleted\tBram Oake, driver, grade 3' \
  '# 3 at start; 0 added, 1 changed, 1 deleted; 2 at end' \
  '# 2 versions; 2 pages visited: 1 current, 1 sealed' \
  'begin t\nput t emp/002 Bram Oake, driver, grade 3\ncommit t at 1984-01-01T00:00:00.000Z' \
  'begin t\ndelete t emp/002\ncommit t at 1989-09-30T00:00:00.000Z' \
  '# 2 versions; 3 pages visited: 2 current, 1 sealed' \
  '1 leaf sealed' \
  'emp/001\tAda Quill, manager, grade 6' \
  '# 1 record; 2 pages visited: 1 current, 1 sealed' > expected
diff expected out
