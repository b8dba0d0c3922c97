#!/bin/sh
# Tries the built program, $PROGRAM, on real files. It runs in an empty folder.
set -eu

"$PROGRAM" init db
printf 'begin t\nput t ann clerk\ncommit t at 1979-04-02\n' > hire
"$PROGRAM" run db hire > out
printf 'begin t\nput t ann manager\ncommit t at 1994-03-01\n' | "$PROGRAM" run db >> out
"$PROGRAM" get db ann --at 1990-01-01 >> out
"$PROGRAM" scan db >> out

printf '%b\n' \
  't committed at 1979-04-02T00:00:00.000Z' \
  't committed at 1994-03-01T00:00:00.000Z' \
  'ann\tclerk' \
  '# 1 record; 1 page visited: 1 current, 0 sealed' \
  'ann\tmanager' \
  '# 1 record; 1 page visited: 1 current, 0 sealed' > expected
diff expected out
