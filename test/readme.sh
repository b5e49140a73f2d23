#!/usr/bin/env bash
# Checks that README.md's examples run as shown. Its `bash` blocks, one after another, have to print
# just what its `text` blocks do.
set -euo pipefail

readme="$(dirname "$0")/../README.md"
blocks() { sed -n "/^\`\`\`$1\$/,/^\`\`\`\$/p" "$readme" | grep -v '^```' | sed "s/7400/$PORT/"; }

# The `sh` block starts the server, which has been built already.
start=$(blocks sh | sed -n 's|^tmp/main |exec "$PROGRAM" |p')
mkfifo output
bash -c "$start" > output &
trap 'kill $!; wait' EXIT
exec 4< output
read -r ready <&4
[ "$ready" = "listening on 127.0.0.1:$PORT" ]

blocks text > expected
blocks bash > examples
TMPDIR=$PWD timeout 60 bash examples > printed
diff expected printed
