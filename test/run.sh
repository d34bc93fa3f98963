#!/bin/sh
# Tests the output and exit codes of the built program, $PROGRAM.
set -eu

# The folder that a script starts in is private, so the group couldn't get to a tree in it.
work=$(mktemp -d /tmp/open-only.XXXXXX)
trap 'rm -rf "$work"' EXIT
chmod 711 "$work"
cd "$work"

# Runs a command, saves what it prints in the files out and err, and checks its exit code.
expect_exit() {
  expected_code=$1
  shift
  code=0
  "$@" > out 2> err || code=$?
  if [ "$code" != "$expected_code" ]; then
    echo "$*: expected exit code $expected_code, but got $code: $(cat err)"
    exit 1
  fi
}

expect_text() {
  grep -qF -- "$2" "$1" || { echo "expected '$2' in $1, but got: $(cat "$1")"; exit 1; }
}

group=$(id -gn)
mkdir -m 710 tree
touch tree/loose tree/own
chmod 644 tree/loose
chmod 600 tree/own
expect_exit 0 "$PROGRAM" show -g "$group" tree
echo 'readable loose' | diff - out

mkdir -m 755 tree/cases
mkfifo -m 666 tree/pipe
touch outside tree/cases/meier
chmod 644 outside
ln outside tree/cases/linked
ln -s ../outside tree/symlink
cat > expected <<'END'
tighten  0755 -> 0700 cases
tighten  0644 -> 0600 loose
tighten  0666 -> 0600 pipe
open     0600 -> 0640 own
linked   cases/linked: it has hard links outside the tree, and is left unchanged
shared   own
END
echo own > list
for command in plan apply; do
  expect_exit 0 "$PROGRAM" $command -g "$group" tree list
  diff expected out
done

modes=$(stat -c %a tree tree/cases tree/loose tree/pipe tree/own outside | tr '\n' ' ')
[ "$modes" = "710 700 600 600 640 644 " ] || { echo "wrong modes: $modes"; exit 1; }

expect_exit 2 flock tree "$PROGRAM" apply -g "$group" tree list
expect_text err 'locked by another run'

expect_exit 2 "$PROGRAM" show -g "$group" missing
expect_text err 'no such file or folder'

expect_exit 2 "$PROGRAM" show -g no-such-group tree
expect_text err "there's no group named"

# getent would keep just the low 32 bits of these, and find group 0.
for number in 4294967296 +4294967296 -4294967296 ' 4294967296'; do
  expect_exit 2 "$PROGRAM" show --group="$number" tree
  expect_text err "there's no group named"
done

expect_exit 0 "$PROGRAM" --help
expect_text out usage
