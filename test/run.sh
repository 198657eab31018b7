#!/bin/sh
# Runs the built program, $PROGRAM, with the Python that ships beside it.
set -eu

test "$("$PROGRAM" sounds night)" = 'night: n igh t'
