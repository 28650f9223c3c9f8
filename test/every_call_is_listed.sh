#!/bin/sh
# Fails if users can make a call that the checks of "every call" leave out. Those list the calls by
# hand, and it's easy to miss one, since exporting a type exports all of its pub methods too.
set -eu

calls=$(stet doc cordic.stet --quiet |
  sed -En 's/^(pub|export) ([a-z]+ )*fn ([A-Za-z0-9_.]+).*/\3/p')
if ! echo "$calls" | grep -qx Cordic.sin; then
  echo "can't read the package's calls from stet doc" >&2
  exit 1
fi

never_panics=$(sed -n '/^pub fn every_.*_is_safe(/,/^}/p' laws/errors.stet)
never_multiplies=$(cat test/probe/calls.stet)
status=0

# A method has to be called on its type, or on the variable that's named for it, so that one type's
# method can't pass for another's of the same name.
expect_call() {
  code=$1 call=$2 place=$3
  variable=$(echo "$call" | sed 's/^Cordic\./trig./' | tr A-Z a-z)
  if ! echo "$code" | sed 's://.*::' | grep -Fq -e "$call(" -e "$variable("; then
    echo "$call is public, but $place doesn't call it" >&2
    status=1
  fi
}

for call in $calls; do
  expect_call "$never_panics" "$call" "an every_…_is_safe in laws/errors.stet"
  case $call in
    Angle.*) ;; # Counts do multiply and divide.
    *) expect_call "$never_multiplies" "$call" test/probe/calls.stet ;;
  esac
done

exit $status
