#!/bin/sh
# Makes the release that README.md describes, and tests the catalog program against it. A release
# proves the claims again for a `seek` in C, and can refuse what `stet prove` accepts. It takes a
# few minutes, and runs in the package's folder.
set -eu

stet release nearword.stet --lib c -o out
cc -O2 -iquote out hosts/c/catalog.c out/nearword_rt.c out/libnearword.a -pthread -o out/catalog
sh hosts/c/test_catalog.sh out/catalog
