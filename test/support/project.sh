# Sourced by a script that tries the package as its users do. It moves to a new project, and adds
# the package as README.md says. The project is outside the package's folder, since code that
# compiles in there may not once it's been added.
package=$PWD
project=$(mktemp -d)
trap 'rm -rf "$project"' EXIT

stet new "$project" tool empty --name user
cd "$project"
stet add "$package" "$(sed -n 's/.*`stet add DIR \([^`]*\)`.*/\1/p' "$package/README.md")"

# Builds src/main.stet, and checks that it prints just what's on standard input.
expect_output() {
  stet build -o tmp/main < /dev/null
  tmp/main < /dev/null > tmp/printed
  diff - tmp/printed
}
