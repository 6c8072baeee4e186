#!/bin/sh
# The rules are proved as source and tested as native code, but the page runs them as JavaScript.
# So this runs their tests again on that build. The page's own tests already use it.
set -e
for file in site/src/*.tests; do
  if [ "$file" = site/src/plan.tests ]; then continue; fi  # seasons_as_javascript.sh runs it.
  if [ "$file" = site/src/publication.tests ]; then continue; fi  # amendments_as_javascript.sh runs it.
  if grep -q '^test ' "$file" && ! grep -q test_tabs "$file"; then set -- "$@" "$file"; fi
done

stet test --js "$@"
