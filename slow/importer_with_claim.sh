#!/bin/sh
# Releases a user's program that has a claim of its own, with every kind of position. Run it from
# the package's folder after changing a claim or a proof. It takes a few minutes.
exec test/importer.sh '.*'
