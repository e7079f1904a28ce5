#!/bin/sh
# interface.sh is only a guard if it notices a change. This makes changes that it has to notice,
# each in a copy of the package.
set -eu

check=$PWD/test/interface.sh
folder=$(mktemp -d)
trap 'rm -rf "$folder"' EXIT
status=0

# caught FILE NAME SCRIPT edits a file with sed, and expects interface.sh to fail and show the name.
caught() {
  cp -R ./*.stet laws "$folder"
  sed "$3" "$1" > "$folder/$1"
  if ! (cd "$folder" && stet check coldchain.stet) > "$folder/output" 2>&1; then
    echo "FAILED: the copy that has $2 should compile"
    cat "$folder/output"
    status=1
  elif (cd "$folder" && "$check") > "$folder/output" 2>&1 || ! grep -q "$2" "$folder/output"; then
    echo "FAILED: interface.sh should notice $2 in $1"
    status=1
  fi
}

# A verdict privately holds the tag that would seal the log as it was given, even if that was cut.
caught verdict.stet tag_to_seal '
  s/^pub type Verdict { /&tag_to_seal: Tag, /
  s/^    size: log.size,$/& tag_to_seal: tags.seal_tag(key, origin, log.size, log.last()?.tag else origin),/'

# A private field is added to a type that spans several lines.
caught logging.stet spare_tag 's/^  origin: Tag,$/& spare_tag: Tag = 0,/'

exit $status
