#!/bin/sh
# This is apart from rules_as_javascript.sh, since together they take over a minute.
stet test --js site/src/publication.tests
