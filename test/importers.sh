#!/bin/sh
# Adds the package to other projects that say `must not panic`, and fails unless they're accepted.
# The package's own proof can't show that, since each importer proves the package's guards again.
set -eu

package=$PWD
projects=$(mktemp -d)
trap 'rm -rf "$projects"' EXIT

# Starts an empty project of this name, and goes into it.
start_project() {
  echo "== $1"
  mkdir "$projects/$1"
  cd "$projects/$1"
  head -n 1 "$package/package.stet" >package.stet
}

start_project arm
stet add "$package" trig/cordic
cat >arm.stet <<'END'
pub module

must not panic

import trig/cordic { Angle, Cordic, InvalidTriangle, OutOfRange }

const trig: Cordic = Cordic.new(16)

pub fn tilt(sine: Int) -> Angle fails OutOfRange { trig.asin(sine) }
pub fn elbow(a: Int, b: Int, reach: Int) -> Angle fails InvalidTriangle { trig.corner(a, b, reach) }
END
stet prove --thorough

# `stet add` fails if it has to say that the arm isn't fully proved.
start_project user_of_the_arm
stet add "$package" trig/cordic
stet add "$projects/arm" robot/arm
mkdir src
cat >src/main.stet <<'END'
import robot/arm
import trig/cordic { InvalidTriangle, OutOfRange }

fn main() { Console.print("{arm.tilt(32_768).to_count(65_536)}") }

expect arm.tilt(32_768).units == 5461 << 48
expect arm.elbow(5, 7, 8).units == 14_889 << 48
expect arm.tilt(65_537) fails OutOfRange { value: 65_537 }
expect arm.elbow(5, 7, 13) fails InvalidTriangle { first: 5, second: 7, third: 13 }
END
stet release
test "$(out/main)" = 5461

# The rest make every public call. They're written from the signatures, so a new call is tried too.
cd "$package"
signatures=$(stet doc cordic.stet --quiet | sed -n 's/^pub fn //p')
echo "$signatures" | grep -q '^Cordic\.sin('

# A function for each call, such as `pub fn my_sin(trig: Cordic, angle: Angle) -> Int { … }`.
wrappers=$(echo "$signatures" | awk -F '[.()]' '{
  type = $1; name = $2; parameters = arguments = $3; outcome = $4
  receiver = type == "Cordic" ? "trig" : tolower(type)
  if (!sub(/^self/, receiver ": " type, parameters)) receiver = type
  gsub(/^self(, )?|: [A-Za-z]+/, "", arguments)
  printf "pub fn my_%s(%s)%s { %s.%s(%s) }\n", name, parameters, outcome, receiver, name, arguments
}')

start_library() {
  start_project "$1"
  stet add "$package" trig/cordic
  cat >calls.stet <<'END'
pub module

must not panic

import trig/cordic { Angle, Cordic, Polar, SinCos, Vector }
import trig/cordic { InvalidPerTurn, InvalidTriangle, OutOfRange, Overflow, UnsupportedAccuracy }

END
}

start_library calculator_as_an_argument
echo "$wrappers" >>calls.stet
stet prove --thorough

start_library calculator_as_a_constant
echo 'const trig: Cordic = Cordic.new(16)' >>calls.stet
echo "$wrappers" | sed -E 's/trig: Cordic(, )?//' >>calls.stet
stet prove --thorough

# A program's guards are proved apart from a library's, and one may pass where the other doesn't.
start_project controller
stet add "$package" trig/cordic
mkdir src
cat >src/main.stet <<END
must not panic

import trig/cordic { Angle, Cordic, Polar, Vector }

const trig: Cordic = Cordic.new(16)

fn any_int() -> Int { Int.wrap(Random.bytes(8).le64(0) else never) }
fn any_angle() -> Angle { Angle { units: u64.wrap(any_int()) } }
fn any_vector() -> Vector { Vector { x: any_int(), y: any_int() } }
fn any_polar() -> Polar { Polar { length: any_int(), angle: any_angle() } }

fn main() {
$(echo "$signatures" | awk -F '[.()]' '{
  type = $1; name = $2; arguments = tolower($3)
  receiver = type == "Cordic" ? "trig" : "any_" tolower(type) "()"
  if (!sub(/^self(, )?/, "", arguments)) receiver = type
  gsub(/[a-z_]+: /, "any_", arguments)
  gsub(/any_[a-z]+/, "&()", arguments)
  printf "  _ = %s.%s(%s)\n", receiver, name, arguments
}')
}
END
stet release
