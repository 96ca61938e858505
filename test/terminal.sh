#!/bin/sh
# Runs the built program, $PROGRAM, at a terminal, which `script` provides.
set -eu
. "$(dirname "$0")/helpers.sh"

command -v script > /dev/null || { echo "it needs script, from util-linux" > "$SKIP_FILE"; exit 0; }

printf 'a\na\n' > records
lingering='echo $$ > shell; sleep 100 & echo $! > pid'

# Takes a summarizer, a combiner and the exit code to expect. Standard input is what's typed.
at_terminal() {
  code=0
  SHELL=/bin/sh summarizer=$1 combiner=$2 timeout 60 env --default-signal script -qec \
    'exec "$PROGRAM" records -j2 --hot-after 1 -o out -r "$summarizer" -c "$combiner"' \
    /dev/null > screen || code=$?
  [ "$code" = "$3" ] && [ ! -e out ] || fail "-r '$1' -c '$2' gave $code: $(cat screen)"
  has_ended shell && has_ended pid || fail "-r '$1' -c '$2': a process outlived the run"
  rm shell pid
}

shows() { grep -qF -- "$1" screen || fail "expected '$1', but got: $(cat screen)"; }

# A command that asks for a password fails the run, and doesn't hang it.
only_second='[ $SAMEKEY_CHILD = 2 ] || exec cat'
at_terminal "$only_second; $lingering; read answer < /dev/tty" uniq 1 < /dev/null
shows 'summarizer 2 tried to use the terminal'

at_terminal uniq "uniq; $lingering; cat /dev/tty | cat" 1 < /dev/null
shows 'the combiner tried to use the terminal'

# Ctrl-C reaches only this program, which has to stop the commands.
{ eventually test -s pid; printf '\003'; } | at_terminal uniq "uniq; $lingering; wait" 130
