# The scripts that call the library read this with `.`. It leaves them in a new program that has added
# the library, as its users would, and has the example's policy.json beside its src/main.stet.
library=$(cd "$(dirname "$0")/.." && pwd)
caller=$(mktemp -d)
trap 'rm -rf "$caller"' EXIT
cd "$caller"

stet new . tool empty
stet add "$library" acme/unclaimed
cp "$library/example/policy.json" src/
rm -f src/main.tests
