#!/bin/sh
# Sets every puzzle that the page can open, to see that the setter finishes for each of them.
set -e
cd "$(dirname "$0")/.."
for model in whisk lathe loom orrery; do
  stet eval site/src/rules/setter.stet --for 60m \
    "expect set_puzzle(Serial { model: :$model, number: each(1..=9999) }).answer.size >= 6"
done
