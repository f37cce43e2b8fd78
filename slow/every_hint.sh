#!/bin/sh
# Follows hints from empty to solved on every puzzle that the page can open.
set -e
cd "$(dirname "$0")/.."
for model in whisk lathe loom orrery; do
  stet eval site/src/rules/hint.tests --for 60m "expect_hints_solve(:$model, each(0..100))"
done
