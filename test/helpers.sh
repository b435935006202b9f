# What the scripts share. Each starts in an empty folder, with the built program in $PROGRAM.
set -eu

printf '%s\n' joint,min,max 1,-170,170 2,-90,110 3,-70,200 4,-190,190 5,-120,120 6,-360,360 > limits.csv

# A run that takes more than this many seconds is stopped, and exits with 124.
time_limit=120

posaudit() { timeout "$time_limit" "$PROGRAM" --limits limits.csv "$@"; }

# Runs a command, and saves what it prints in the files out and err. Its exit code has to match the
# first argument, such as 1 or '[01]'.
expect_exit() {
  expected_code=$1
  shift
  code=0
  "$@" > out 2> err || code=$?
  case $code in
    $expected_code) ;;
    *) fail "expected exit code $expected_code, but got $code from $(printf %.200s "$*"): $(cat err)" ;;
  esac
}

expect_text() { grep -qF -- "$2" "$1" || fail "expected '$2' in $1, but got: $(cat "$1")"; }

fail() {
  echo "$1"
  exit 1
}
