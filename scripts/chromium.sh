#!/bin/sh
# Starts Chromium for test/play.sh, with a profile of its own.
# screenshots.mjs removes the profile that it made while Chromium may still be writing to it, and on
# a busy machine that fails with ENOTEMPTY. This one is in $TMPDIR, which stet clears afterwards.
profile=$(mktemp -d) || exit
for argument; do
  shift
  case $argument in --user-data-dir=*) argument=--user-data-dir=$profile ;; esac
  set -- "$@" "$argument"
done
exec chromium "$@"
