#!/bin/sh
# A `require` that loops, and isn't proved, runs its loop on every call. That's easy to miss in the
# source, and the allocator makes its calls from loops of its own, so none is allowed. Write a
# `proved require`, which never runs.
set -eu

cd "$(dirname "$0")/.."
report=$(stet check -v 2>&1)
if echo "$report" | grep slow-guard: ; then exit 1; fi
