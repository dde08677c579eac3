#!/bin/sh
set -e

"$PROGRAM" --help | grep -q 'usage: gridalign'
