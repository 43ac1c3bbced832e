#!/bin/sh
# Runs each of README.md's examples as it's shown, and checks that it prints the lines that follow
# it there. The figures vary from run to run, so each line is only compared up to its colon.
set -e

. test/support/program.sh
grant_random

awk '
  /^```stet$/ { examples += 1; file = "example_" examples; next }
  /^```$/ { file = file ? "" : "output_" examples; next }
  file { print >file }
' "$package/README.md"

for example in example_*; do
  cp "$example" src/main.stet
  stet run src/main.stet >printed
  cut -d : -f 1 "output_${example#example_}" >expected
  cut -d : -f 1 printed | diff expected -
done
