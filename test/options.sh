#!/bin/sh
# The server refuses to start with a bad option or word list, and says why.
set -e

refuses() {
  code=$1 message=$2
  shift 2
  status=0
  "$PROGRAM" --listen "127.0.0.1:$PORT" "$@" 2> error.txt || status=$?
  cat error.txt
  test "$status" = "$code"
  grep -q -e "$message" error.txt
}

printf "cat\ndon't\n" > bad.txt
printf 'cat\rdog\rb4d\r' > cr.txt
printf 'cat\r\ndog\r\nb4d\r\n' > crlf.txt
: > empty.txt
refuses 1 "line 2 of the word list" --words bad.txt
refuses 1 "line 3 of the word list" --words cr.txt
refuses 1 "line 3 of the word list" --words crlf.txt
refuses 1 "at least two" --words empty.txt
refuses 1 missing.txt --words missing.txt
refuses 2 --length --length 15
refuses 2 --length --length 201
refuses 2 --shrink --shrink 0
refuses 2 --turn-time --turn-time 0s
