#!/bin/sh
# Reads the machine code of a calculator's calls, and of all that they call, and fails if any of it
# multiplies, divides or uses a float. The answers would be just as good, so no other check notices.
set -eu

if [ "$(uname -m)" != x86_64 ]; then
  echo "it only knows x86-64's instructions" > "$SKIP_FILE"
  exit 0
fi

fail() {
  echo "$1" >&2
  exit 1
}

instruction='^ +(L[0-9]+: +)?'
seen=' '
set -- every_call
while [ $# -gt 0 ]; do
  name=$1
  shift
  case $seen in *" $name "*) continue ;; esac
  seen="$seen$name "

  # Zeroing the table is fine, but another of the runtime's helpers could be a long division.
  case $name in
    runtime.fill_bytes) continue ;;
    runtime.*) fail "a calculator calls $name" ;;
  esac

  listing=$(stet asm "$name" test/probe/calls.stet -v) || fail "$listing"
  echo "$listing" | grep -Eq "${instruction}v?mov" || fail "found no instructions in $name"
  if echo "$listing" | grep -E "${instruction}[a-z]*(mul|madd|div|sqrt|cvt)[a-z0-9]* "; then
    fail "$name needs more than shifts and adds"
  fi

  # A jump is a tail call, unless it stays inside the function.
  callees=$(echo "$listing" | grep -Ev ' jmp (L[0-9]|elsewhere)' |
    sed -En "s/$instruction(call|jmp) ([^ ]+).*/\3/p")
  set -- "$@" $callees
done

echo "only shifts and adds in:$seen"
