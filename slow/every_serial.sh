#!/bin/sh
# Sets every puzzle that the page can open, to see that the setter finishes for each of them, and
# that each is still the one that site/src/rules/fingerprints.txt records.
set -e
cd "$(dirname "$0")/.."
for model in whisk lathe loom orrery; do
  stet eval site/src/rules/serials.tests --for 60m "expect_as_recorded(:$model, each(0..100))"
done
