#!/bin/sh
# Releases programs that import the package, as its users would. Their release checks generic code
# again for their own item types, so it can fail although the package's own checks all pass.
set -eu

package=$PWD
scratch=$(mktemp -d)
trap 'rm -rf "$scratch"' EXIT

stet new "$scratch/app" tool empty > /dev/null
cd "$scratch/app"
stet add "$package" local/resequencer

# Releases src/main.stet, and compares what it prints with standard input.
release_and_expect() {
  cat > "$scratch/expected"
  stet release
  out/main > "$scratch/printed"
  diff "$scratch/expected" "$scratch/printed"
}

# Prints one of README.md's blocks of code. Takes its language, and which of those it is.
readme_block() {
  awk -v fence="\`\`\`$1" -v wanted="$2" '
    /^```/ { is_inside = $0 == fence && ++seen == wanted; next }
    is_inside
  ' "$package/README.md"
}

for example in 1 2; do
  echo "README.md's example $example"
  readme_block stet $example > src/main.stet
  readme_block text $example | release_and_expect
done

echo "Every call, with each kind of item"
sed 's|^import resequencer|import local/resequencer|' "$package/tests/importer.stet" > src/main.stet
{
  for kind in Int Text borrowed optional uncopyable; do
    cat <<END
$kind: missing [255, 1, 3]
an item with this number is already held
got 254
lost 255
got 0, lost 1
got 2
lost 3, got 4
the items that are held need a window of at least 3
lost 5-6, got 7
ask for [254, 0]
due at 10
lost 254, got 255, lost 0-1
END
  done
  echo "seat 1"
} | release_and_expect
