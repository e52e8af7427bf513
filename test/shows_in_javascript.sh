#!/bin/sh
# The page runs as JavaScript and the tests as native code, and both have to make the same puzzles.
exec stet test --js site/src/shows/show.tests
