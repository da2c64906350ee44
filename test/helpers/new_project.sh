# Each script begins by reading this file. It leaves the script in a new project that has added the
# package, as a user's would, and removes that project when the script ends.
set -eu
package=$PWD
project=$(mktemp -d)
trap 'rm -rf "$project"' EXIT
cd "$project"

stet new . tool empty > /dev/null
stet add "$package" local/linkage > /dev/null
