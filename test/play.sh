#!/bin/sh
# Starts the built server, opens its first screen in Chromium, and saves a picture in tmp/frames.png.
# It fails on a 500, or if the page is blank, or logs or throws an error.
# It's skipped if Chromium doesn't start. To have it fail instead, as in CI, remove --skip-without-chromium.

# screenshots.mjs kills Chromium's main process and deletes its profile at once. On a busy machine
# that fails with ENOTEMPTY, since Chromium's other processes are still writing there. So this moves
# the profile to the empty folder that a script starts in, which stet clears away afterwards.
if REAL_CHROME=$(command -v "${CHROME:-${CHROME_PATH:-chromium}}"); then
  CHROME=$(mktemp "$PWD/chromium.XXXXXX") || exit
  export CHROME REAL_CHROME
  cat > "$CHROME" <<'END'
#!/bin/sh
for argument; do
  shift
  case $argument in --user-data-dir=*) argument="--user-data-dir=$0.profile" ;; esac
  set -- "$@" "$argument"
done
exec "$REAL_CHROME" "$@"
END
  chmod +x "$CHROME"
fi

cd "$(dirname "$0")/.." || exit
exec node "$STET_ROOT/web/browser/screenshots.mjs" --skip-without-chromium "$PROGRAM" tmp/frames.png
