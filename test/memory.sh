#!/bin/sh
# Runs the C module and its glue under the address, leak and undefined-behavior sanitizers.
set -eu
project=$(cd "$(dirname "$0")/.." && pwd)
compiler=${CC:-cc}
sanitize='-g -O1 -fsanitize=address,undefined -fno-sanitize-recover=all'

echo 'int main(void) { return 0; }' > probe.c
if ! $compiler $sanitize probe.c -o probe; then
  echo "$compiler has no sanitizers" > "$SKIP_FILE"
  exit 0
fi

# The glue is built against the header that stet writes for the port, in a copy of the project.
cp -R "$project/package.stet" "$project/src" "$project/legacy" .
stet foreign c src/controller.stet > /dev/null

$compiler $sanitize -ansi -pedantic -Wall -Wextra -Werror -c legacy/lanectl.c
$compiler $sanitize -Isrc -Ilegacy "$project/test/memory/fuzz.c" lanectl.o -o fuzz
./fuzz
