#!/bin/sh
# Kills the processes by which the built program, $PROGRAM, keeps track of its commands. Such a
# tracker is the parent of a command's shell.
set -eu
. "$(dirname "$0")/helpers.sh"

# The command's input comes only once its start has been seen.
yes acme,1 | head -1000000 > big.csv
check 1 '' 'summarizer 1 was killed by signal 9' \
  big.csv --csv -r 'read -r _; sleep 10 & echo $! > pid; kill -9 $PPID; wait'
has_ended pid || fail "sleep outlived the run"
[ ! -e "/proc/$(cat pid)" ] || fail "sleep was left for another process to reap"

# Takes the command that's to be running, what its worker does at SIGTERM, what starts the worker,
# and the moment at which the worker kills the tracker. It works in a new folder.
orphaned() {
  name="$1, $2, $3, $4"
  cd "$(mktemp -d -p .)"
  kill='kill -9 $tracker' at_term=$2 first=: last=wait want=1
  case $4 in
    running) first=$kill ;;
    with_its_shell) first="$kill \$shell" ;;
    after_its_shell) first="sleep 0.3; $kill" last=exit ;;
    after_a_failure) at_term="$kill; $2" last='echo unknown; wait' ;;
    after_a_signal) at_term="$kill; $2" first='kill $(cat run)' want=143 ;;
  esac

  # The worker has a process of its own, which only SIGKILL stops.
  cat > worker <<END
(trap '' TERM; exec sleep 20) & echo \$! > inner
trap '$at_term' TERM
sleep 0.1; echo \$\$ > pid; $first
for _ in \$(seq 200); do sleep 0.1; done
END
  command="export shell=\$\$ tracker=\$PPID; uniq; $3 sh worker 2> /dev/null &
    until [ -s pid ]; do sleep 0.1; done; $last"
  if [ "$1" = summarizer ]; then
    set -- -j1 -r "$command"
  else
    set -- -j2 --hot-after 1 -r uniq -c "$command"
  fi

  printf 'a\na\n' |
    check_command "$want" '' '' timeout 60 sh -c 'echo $$ > run; exec "$PROGRAM" "$@"' sh "$@" ||
    fail "$name"
  has_ended pid && has_ended inner || fail "$name: a process outlived the run"
  [ -e cleaned ] || fail "$name: the worker wasn't stopped gently"
}

# Every tracker is killed at once, while the input is unfinished. No command sees that end, or gets
# SIGTERM twice.
all_at_once() {
  cd "$(mktemp -d -p .)"
  mkfifo input
  cat > worker <<'END'
trap 'echo >> terms.$SAMEKEY_CHILD' TERM
(trap '' TERM; cat > /dev/null; touch saw_end) <&3 &
echo $! > reader.$SAMEKEY_CHILD; echo $$ > pid.$SAMEKEY_CHILD
for _ in $(seq 200); do sleep 0.1; done
END
  check 1 '' '' input -j8 -r 'echo $PPID >> trackers; exec 3<&0; sh worker & wait' &
  exec 4> input
  seq 8 >&4
  for child in $(seq 8); do eventually test -s "pid.$child"; done
  kill -9 $(cat trackers)
  wait $!
  [ ! -e saw_end ] || fail "all at once: a command saw its input end"
  for child in $(seq 8); do
    has_ended "pid.$child" && has_ended "reader.$child" || fail "all at once: $child outlived the run"
    [ "$(wc -l < "terms.$child")" = 1 ] || fail "all at once: $child didn't get one SIGTERM"
  done
}

# A process that this program had from the start, as from bash's `2> >(tee log)`, is left alone.
with_a_bystander() {
  cd "$(mktemp -d -p .)"
  echo a | check_command 1 '' '' sh -c 'sleep 20 & echo $! > bystander; exec "$PROGRAM" -r "$0"' \
    'sleep 20 & echo $! > pid; kill -9 $PPID; wait'
  has_ended pid || fail "with a bystander, a process outlived the run"
  ! has_ended bystander || fail "a bystander was stopped"
  kill "$(cat bystander)"
}

# The tracker may be killed before it has said that the command started, so this tries many times.
at_the_start() {
  cd "$(mktemp -d -p .)"
  for _ in $(seq 100); do
    echo a | check 1 '' 'summarizer 1' -r 'setsid sleep 20 & echo $! > pid; kill -9 $PPID; wait'
    has_ended pid || fail "at the start, a process outlived the run: $(cat err)"
  done
}

for role in summarizer combiner; do
  for moment in running with_its_shell after_its_shell after_a_failure after_a_signal; do
    side_by_side orphaned "$role" 'sleep 0.2; touch cleaned; exit 0' env "$moment"
    side_by_side orphaned "$role" 'sleep 0.2; touch cleaned' env "$moment"
    side_by_side orphaned "$role" 'sleep 0.2; touch cleaned' setsid "$moment"
  done
done

side_by_side at_the_start
side_by_side all_at_once
side_by_side with_a_bystander
wait_for_cases
