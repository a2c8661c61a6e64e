#!/bin/sh
# Saves a sheet to what isn't a plain file, which the check for an earlier sheet has to leave alone.
set -eu

printf '[Enter ANN]\nANN: Hello.\n' > play.txt
"$PROGRAM" play.txt --sheet plan.txt
"$PROGRAM" play.txt --sheet /dev/null
"$PROGRAM" play.txt --sheet /dev/stdout | cmp - plan.txt

mkfifo pipe
timeout 60 cat pipe > piped.txt &
timeout 60 "$PROGRAM" play.txt --sheet pipe
wait
cmp piped.txt plan.txt

# Output that's redirected to a file is added to it.
echo "Buy milk" > log.txt
cat log.txt plan.txt plan.txt > expected.txt
"$PROGRAM" play.txt --sheet /dev/stdout >> log.txt
"$PROGRAM" play.txt --sheet /dev/stderr 2>> log.txt
cmp log.txt expected.txt
