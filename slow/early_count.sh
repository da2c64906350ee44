#!/bin/sh
# No test can give every number of earlier results, so only a proof can show that taking them in
# never uses up any patience. This checks that ours does. In a copy of the package, it counts those
# past a billion at once, and expects the proof to refuse that. A number of 2^32 or more wouldn't
# do, since no Set holds that many, and so the edit would change nothing.
#
# Run it from the package's folder. It takes about a minute the first time.
set -eu
copy=$(mktemp -d)
trap 'rm -rf "$copy"' EXIT
cp -R ./*.stet src proofs "$copy"

mistake='if @pending.size < 1_000_000_000 { & } else { @waited += 1 }'
sed "s/@pending\.add(key)/$mistake/" src/patience.stet > "$copy/src/patience.stet"
if cmp -s src/patience.stet "$copy/src/patience.stet"; then
  echo "src/patience.stet has changed, so this script has to make its mistake in another way." >&2
  exit 1
fi

cd "$copy"
status=0
stet prove --thorough Ledger.inherit || status=$?

# 3 means that the code compiles, and a claim isn't proved.
if [ "$status" != 3 ]; then
  echo "The proof should have refused the mistake, but stet exited with $status." >&2
  exit 1
fi

echo "The proof refused the mistake, as it should."
