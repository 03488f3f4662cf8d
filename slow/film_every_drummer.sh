#!/bin/sh
# Rule 3: films the whole circle once for each drummer who could skip.
set -e
cd "$(dirname "$0")/.."
stet build
SITE=site/tmp/site test/filmed_rounds.mjs --every-drummer
