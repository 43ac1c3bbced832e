# A script reads this with `.`, and is then in a fresh program that has added the package. The
# program is removed when the script ends.

package=$PWD
work=$(mktemp -d)
trap 'rm -rf "$work"' EXIT
cd "$work"
mkdir src
head -n 1 "$package/package.stet" >package.stet  # Only the version of Stet.
stet add "$package" health/privacy >/dev/null

# A program needs this to run a query.
grant_random() {
  echo '  may use Random' >>package.stet
}
