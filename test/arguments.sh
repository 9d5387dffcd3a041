#!/bin/sh
# Checks the command line of the built program, PROGRAM. Asking for help ends the process, so
# src/main.tests can't try that.

check() {
  [ "$1" = "$2" ] || { echo "expected '$2', but got '$1'" >&2; exit 1; }
}

"$PROGRAM" --help >help
check $? 0
check "$(head -n 1 help)" "usage: dormitory"

"$PROGRAM" extra 2>refusal
check $? 2
check "$(cat refusal)" "dormitory: it doesn't take any operands (see --help)"
