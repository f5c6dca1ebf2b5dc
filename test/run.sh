#!/bin/sh
# Tests the output and exit codes of the built program, $PROGRAM. It runs in an empty folder.
set -eu

# Runs a command, saves what it prints in the files out and err, and checks its exit code.
expect_exit() {
  expected_code=$1
  shift
  code=0
  "$@" > out 2> err || code=$?
  if [ "$code" != "$expected_code" ]; then
    echo "$*: expected exit code $expected_code, but got $code: $(cat err)"
    exit 1
  fi
}

expect_text() {
  grep -qF -- "$2" "$1" || { echo "expected '$2' in $1, but got: $(cat "$1")"; exit 1; }
}

examples=$(dirname "$0")/../examples

expect_exit 0 "$PROGRAM" "$examples/arithmetic.rules" "$examples/multiply.net"
expect_text out 'product ~ S^42(Z)'
expect_text out '# 111 rewrites'

expect_exit 0 "$PROGRAM" "$examples/arithmetic.rules" "$examples/lists.rules" "$examples/sort.net"
expect_text out 'sorted ~ Cons(Z, Cons(S(Z), Cons(S^2(Z), Cons(S^3(Z), Cons(S^4(Z), Nil)))))'

expect_exit 3 "$PROGRAM" --order oldest --limit 1000 "$examples/combinators.net"
expect_text out '# 1,000 rewrites'

expect_exit 0 "$PROGRAM" "$examples/arithmetic.rules" "$examples/laws.net"
expect_text out 'answer ~ S^576(Z)'

expect_exit 0 "$PROGRAM" --check "$examples/arithmetic.rules" "$examples/laws.net"
printf '%s holds\n' twice scaling zero discard | cmp - out

echo 'node A, B  equation same(r) { r ~ A } = { r ~ B }' > unequal
expect_exit 4 "$PROGRAM" --check unequal
expect_text out 'same fails'

echo 'node A(x), B  rule A(x) >< B {}' > lossy
expect_exit 1 "$PROGRAM" lossy
expect_text err 'lossy:1:22: the outside connection x is lost'

# A mistake is reported though the input never ends, with or without a break between its tokens.
for endless in 'yes' 'yes | tr -d "\n"'; do
  expect_exit 1 sh -c "$endless"' | timeout 5 "$PROGRAM"'
  expect_text err '-:1:1: expected node, diagram, rule, equation or net'
done

expect_exit 2 "$PROGRAM" missing
expect_text err 'no such file or folder'

expect_exit 0 "$PROGRAM" --help
expect_text out usage
