# Makes a new project that has added the package as README.md says, and moves into it.

package=$PWD
folder=$(mktemp -d)
trap 'rm -r "$folder"' EXIT

stet new "$folder/app" tool empty
cd "$folder/app"
stet add "$package" dice/draws

# Releases the program that's on standard input.
release() {
  tee src/main.stet
  stet check --fix
  stet release
}
