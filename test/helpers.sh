# What the scripts share. Each starts in an empty folder, and runs the built program, $PROGRAM.

frame_bytes=$((17 + 1920 * 1080 * 3))

# expect_exit CODE COMMAND...
expect_exit() {
  expected=$1
  shift
  code=0
  "$@" || code=$?
  test $code -eq "$expected" && return
  echo "expected the exit code $expected, but got $code from: $*" | cut -c 1-200
  return 1
}

# expect_refusal CODE WORDS COMMAND... also expects the words on standard error.
expect_refusal() {
  refusal=$1 words=$2
  shift 2
  expect_exit "$refusal" "$@" 2> why.txt && grep -q -e "$words" why.txt && return
  echo "expected a refusal that says \"$words\", but it said: $(cat why.txt)"
  return 1
}
