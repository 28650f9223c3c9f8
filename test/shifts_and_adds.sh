#!/bin/sh
# Reads the machine code of a calculator's calls, and of all that they call, and fails if any of it
# multiplies, divides or uses a float. The answers would be just as good, so no other check notices.
# It reads two processors' code, since one may do with an addition what the other multiplies for.
set -eu

fail() {
  echo "$target: $1" >&2
  exit 1
}

instruction='^ +(L[0-9]+: +)?'
forbidden='[a-z]*(mul|madd|msub|mneg|mla|mls|div|sqrt|cvt)[a-z0-9]* '

check() {
  target=$1
  folder=tmp/probe/$target
  stet build test/probe/calls.stet --quiet --listing --lib c --target "$target" -o "$folder" ||
    fail "the probe didn't build"

  seen=' '
  set -- every_call demo_pose
  while [ $# -gt 0 ]; do
    name=$1
    shift
    case $seen in *" $name "*) continue ;; esac
    seen="$seen$name "

    # Zeroing the table is fine, but another of the runtime's helpers could be a long division.
    case $name in
      runtime.fill_bytes) continue ;;
      runtime.*) fail "a calculator calls $name" ;;
    esac

    listing=$(stet asm "$name" "$folder/libcalls.a" -v) || fail "$listing"
    echo "$listing" | grep -Eq "${instruction}v?mov" || fail "found no instructions in $name"
    if echo "$listing" | grep -E "$instruction$forbidden"; then
      fail "$name needs more than shifts and adds"
    fi

    # A jump is a tail call, unless it stays inside the function.
    callees=$(echo "$listing" | grep -Ev ' (jmp|b) (L[0-9]|elsewhere)' |
      sed -En "s/$instruction(call|jmp|bl|blr|b|br) ([^ ]+).*/\3/p")
    set -- "$@" $callees
  done

  echo "$target: only shifts and adds in:$seen"
}

check x86_64-linux-gnu
check aarch64-linux-gnu
