#!/bin/sh
# Reads the estimator's machine code in the built program, $PROGRAM, and fails if it has a loop or
# works out a float. It follows calls, apart from the compiler's own for 128-bit integers and for a
# full stack. Recursion is refused too, so what's left runs a fixed number of instructions at most.
set -e

# `stet asm` has to run in the project.
cd "$(dirname "$0")/.."

refuse() {
  echo "$1"
  exit 1
}

# Takes a function's name, and then those of its callers.
check() (
  name=$1
  callers=$2
  code=$(stet asm "$name" "$PROGRAM" -v) || refuse "can't read the code of $name: $code"

  # If the listing's form changes, this fails rather than pass without looking.
  echo "$code" | grep -q '^Outside any loop$' || refuse "can't understand the listing of $name"

  # A loop's heading is its place. The controller has one over the balls, around its own calls.
  if echo "$code" | grep -E '^ *[a-z_/]+\.stet:[0-9]+ ' | grep -v '^ *controller\.stet:'; then
    refuse "$name has a loop"
  fi

  if echo "$code" | grep -E '^ +(L[0-9]+: )?v?(cvt[a-z0-9]+|(add|sub|mul|div|sqrt)[sp][sd]) '; then
    refuse "$name uses floating point"
  fi

  for callee in $(echo "$code" | sed -nE 's/^ +(L[0-9]+: )?call ([^ ]+).*/\2/p' | sort -u); do
    case " $callers $name " in *" $callee "*) refuse "$callee is recursive" ;; esac
    case $callee in
      'helper.quotient<'* | 'helper.wide<'* | runtime.stop_for_depth) ;;
      *) check "$callee" "$callers $name" ;;
    esac
  done
)

check estimator.Estimate.update
check estimator.Estimate.explains
check estimator.Estimate.landing_point
