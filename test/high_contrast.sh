#!/bin/sh
# Runs the tests of contrast in a Chromium that has a high-contrast theme, which no test can turn on.
set -e
chromium=${CHROME_PATH:-${CHROME:-$(command -v chromium || command -v chromium-browser || command -v google-chrome)}}
folder=$(mktemp -d)
trap 'rm -r "$folder"' EXIT
printf '#!/bin/sh\nexec "%s" --force-high-contrast "$@"\n' "$chromium" > "$folder/chromium"
chmod +x "$folder/chromium"

export CHROME="$folder/chromium" CHROME_PATH="$folder/chromium" HIGH_CONTRAST=1
stet test --browser --scripts site/src/views/contrast.tests
