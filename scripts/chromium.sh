#!/bin/sh
# Starts $REAL_CHROME for test/play.sh, with its network service in the browser's own process.
# As a separate process, that service outlives the browser, and saves a file in the profile while
# screenshots.mjs is removing it, which then fails with ENOTEMPTY.
exec "$REAL_CHROME" --enable-features=NetworkServiceInProcess2 "$@"
