#!/bin/sh
# Chromium for test/play.sh, with its networking inside the main process. A separate network process
# outlives the browser, and writes "Network Persistent State" into the profile while the profile is
# being removed, which fails the run with ENOTEMPTY.
exec "$REAL_CHROME" --enable-features=NetworkServiceInProcess2 "$@"
