#!/bin/sh
# Runs the tests of contrast in Chromium's two high-contrast themes, which no test can turn on.
set -e
chromium=${CHROME_PATH:-${CHROME:-$(command -v chromium || command -v chromium-browser || command -v google-chrome)}}
folder=$(mktemp -d)
trap 'rm -r "$folder"' EXIT

run_in() {
  printf '#!/bin/sh\nexec "%s" %s "$@"\n' "$chromium" "$2" > "$folder/$1"
  chmod +x "$folder/$1"
  HIGH_CONTRAST=$1 CHROME="$folder/$1" CHROME_PATH="$folder/$1" \
    stet test --browser --scripts site/src/views/contrast.tests
}

run_in light "--force-high-contrast"
run_in dark "--force-high-contrast --force-dark-mode"
