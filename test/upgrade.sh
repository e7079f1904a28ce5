#!/bin/sh
# Gives today's package to the program in test/released, which recorded its saved types against
# commit 4026aa8, and expects it to be released with no edit and nothing to accept. The release also
# runs that program's tests, which read back what it saved then.
#
# If that fails, real hosts would stop in the same way. So mend the package, and don't edit the
# program or follow the error's advice to run `stet accept`.
set -eu

folder=$(mktemp -d)
trap 'rm -rf "$folder"' EXIT

types=$(stet doc ./coldchain.stet | sed -En 's/^pub ([a-z]+ )*(type|data) ([A-Za-z0-9]+).*/\3/p')
[ -n "$types" ] || { echo "FAILED: the package's types weren't found"; exit 1; }

# The package is added from a copy, since other scripts are writing to tmp/ at the same time.
mkdir "$folder/package"
cp -R ./*.stet laws "$folder/package"
cp -R test/released "$folder/host"
cd "$folder/host"
stet add ../package acme/coldchain > /dev/null

# Only a check covers labels.stet, and only a release stops for every change to a saved type.
stet check
stet release

# That only covers the types that the program has recorded, so it has to be impossible to save any
# other. To cover a new type, give it a record of its own in test/released, run `stet add` and
# `stet accept` in a copy of that folder, and commit the file that this adds to saved/.
status=0
for type in $(echo "$types" | sort -u); do
  if grep -Eq "^copy from_deps/acme_coldchain/[^[:space:]]+[[:space:]]$type\$" saved/*.saved; then
    continue
  fi

  cat > saves.stet <<END
import acme/coldchain
import bytes { Bytes }

data Saved is Bytes { value: coldchain.$type }

fn main() { _ = bytes.try_decode<Saved>([]) }
END
  if ! stet check saves.stet 2>&1 | grep -Eq '^saves.stet:.*: error: (unmet-trait|refused):'; then
    echo "FAILED: a host may be able to save $type, but test/released hasn't recorded it"
    status=1
  fi
done

exit $status
