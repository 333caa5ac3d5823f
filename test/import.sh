#!/bin/sh
# Tests that another project can add the library. It runs in an empty folder.
set -eu

ln -s "$(cd "$(dirname "$0")/.." && pwd)" repair
stet new app tool
cd app
stet add ../repair crew/repair
