#!/bin/sh
# Tries the built program, $PROGRAM, in an empty folder.
set -eu
export HOME="$PWD"
unset XDG_STATE_HOME

printf 'It was a dark night.\n' > book.txt
"$PROGRAM" open book.txt | grep -q 'at the beginning'

# The book is found again from another folder.
mkdir elsewhere
cd elsewhere
"$PROGRAM" > said
grep -q '(It was a dark night.)' "$HOME/large-print.pdf"
