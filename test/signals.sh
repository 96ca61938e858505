#!/bin/sh
# Sends signals to the built program, $PROGRAM, while a summarizer or the combiner is running.
set -eu
. "$(dirname "$0")/helpers.sh"
ulimit -c 0

# Takes the command that's to be running, a signal, the exit code to expect, and a line for the
# command to begin with. The command prints a good result, and then waits for two processes of its
# own, one of which has left its group. It works in a new folder.
signaled() {
  name="$1 $2 $4"
  cd "$(mktemp -d -p .)"
  mkdir results
  mkfifo input
  lingering="$4"'
    echo a
    echo $$ > shell
    setsid sh -c "echo \$\$ > escaped; exec sleep 100" &
    sleep 100 & echo $! > pid; wait'
  if [ "$1" = summarizer ]; then
    summarizer=$lingering combiner=uniq jobs=1
  else
    summarizer=uniq combiner="cat > /dev/null; $lingering" jobs=2
  fi

  # A job in the background would otherwise ignore SIGINT, and under nohup, SIGHUP.
  env --default-signal "$PROGRAM" input "-j$jobs" --hot-after 1 -o results/out \
    -r "$summarizer" -c "$combiner" 2> err &
  run=$!

  # The run waits for more input, unless the combiner is to start.
  exec 3> input
  printf 'a\na\n' >&3
  [ "$1" = summarizer ] || exec 3>&-
  eventually test -s pid -a -s escaped
  started=$(date +%s%3N)
  kill "-$2" "$run"
  code=0
  wait "$run" 2> /dev/null || code=$?
  took_ms=$(($(date +%s%3N) - started))
  exec 3>&-

  [ "$code" = "$3" ] && [ ! -s err ] || fail "$name: it gave $code: $(cat err)"
  [ ! -e results/out ] || fail "$name: it left results"
  if [ "$2" = KILL ]; then
    for process in shell pid escaped; do eventually has_ended "$process"; done
  else
    for process in shell pid escaped; do
      has_ended "$process" || fail "$name: $process outlived the run"
    done
    [ -z "$(ls -A results)" ] || fail "$name: a file was left behind"
  fi
}

# The command gets time to clean up. That it then exits with 0 doesn't make the run a success.
gently() {
  signaled "$@" 'trap "sleep 0.2; touch cleaned; exit 0" TERM'
  [ -e cleaned ] || fail "$name: the command wasn't stopped gently"
}

# One that ignores SIGTERM is killed, but not for two seconds.
firmly() {
  signaled "$@" 'trap "" TERM'
  [ "$took_ms" -ge 1900 ] || fail "$name: the command was killed after $took_ms ms"
}

# These are all the signals by which a terminal, a user or a limit asks a program to stop. Many
# cases sit out the two seconds, so they run side by side.
for role in summarizer combiner; do
  for how in gently firmly; do
    side_by_side "$how" "$role" HUP 129
    side_by_side "$how" "$role" INT 130
    side_by_side "$how" "$role" QUIT 131
    side_by_side "$how" "$role" TERM 143
    side_by_side "$how" "$role" XCPU 152
  done
  side_by_side signaled "$role" KILL 137 ''
done

wait_for_cases
