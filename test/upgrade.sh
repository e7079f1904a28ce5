#!/bin/sh
# Gives today's package to the program in test/released, which recorded its saved types against
# commit 4026aa8, and expects it to be released with no edit and nothing to accept. The release also
# runs that program's tests, which read back what it saved then.
#
# If this fails, real hosts would stop in the same way. So mend the package, and don't follow the
# error's advice to run `stet accept`.
set -eu

folder=$(mktemp -d)
trap 'rm -rf "$folder"' EXIT

# The package is added from a copy, since other scripts are writing to tmp/ at the same time.
mkdir "$folder/package"
cp -R ./*.stet laws "$folder/package"
cp -R test/released "$folder/host"
cd "$folder/host"
stet add ../package acme/coldchain > /dev/null

# A build isn't enough, since it lets some changes by that a release stops for.
stet release
