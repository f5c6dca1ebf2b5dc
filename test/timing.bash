# Helpers for the scripts that compare the times of two runs. They count the processor's time, which
# depends little on what else the computer is doing.

# Runs a command for at most $2 ms of the clock, with its output in the file $1. Prints the time
# that it took in ms, and fails if the command does.
measure() {
  local output=$1 most=$2 TIMEFORMAT='%3U %3S' times
  shift 2
  times=$({ time timeout "$((most / 1000 + 1))" "$@" > "$output" 2>&3; } 3>&2 2>&1) || return
  times=${times//[.,]/}
  echo $((10#${times% *} + 10#${times#* }))
}

failures=0
trap '[ $failures = 0 ] || exit 1' EXIT

# Usage: expect_as_fast NAME PERCENT 'ARGUMENTS' 'OTHER ARGUMENTS'...
#
# Checks that the program takes at most that percentage of the other runs' total time, and 50 ms
# more. Its output is left in the file out, and the last run's in other. A busy computer gets three
# tries.
expect_as_fast() {
  local name=$1 percent=$2 allowed taken other arguments
  for _ in 1 2 3; do
    other=0
    for arguments in "${@:4}"; do
      taken=$(measure other 60000 "$PROGRAM" $arguments)
      other=$((other + taken))
    done

    allowed=$((other * percent / 100 + 50))
    taken=$(measure out $((4 * allowed + 1000)) "$PROGRAM" $3) || taken=
    [ -z "${VERBOSE:-}" ] || echo "$name: $taken $other"
    if [ -n "$taken" ] && [ "$taken" -le "$allowed" ]; then return 0; fi
  done

  echo "$name: ${taken:-no result in time}${taken:+ ms}, against $other ms"
  failures=$((failures + 1))
  cp other out
}
