# For scripts that try the package from an app that has added it, as a user's has. The runtime gives
# a package fewer rights than it gives this project's own code. Sourcing this leaves you in the app.
package=$PWD
. test/support/run.sh

stet new "$work/app" tool empty
cd "$work/app"
stet add "$package" acme/shutdown
echo '  may use Clock, tasks' >> package.stet
mkdir -p demo tests test/support test_programs

# Copies the package's file $1 to the same place in the app.
copy_in() {
  sed 's|^import shutdown|import acme/shutdown|' "$package/$1" > "$1"
}

for file in "$package"/test/support/*.stet; do copy_in "test/support/${file##*/}"; done

# Builds the package's program $1 in the app, as $work/$2.
build_in_app() {
  copy_in "$1"
  stet build "$1" -o "$work/$2"
}

# Makes the package's entry `trusted`, in place of its grants.
trust_package() {
  sed '/may use Clock, tasks/d; s|^package acme/shutdown .*|& trusted|' package.stet > "$work/entry"
  mv "$work/entry" package.stet
}

# Fails unless README.md shows the function $2 just as the package's file $1 has it.
check_readme_shows() {
  lines="/^(pub )?fn $2[(<]/,/^}/p"
  sed -En "$lines" "$package/$1" > "$work/tested"
  test -s "$work/tested"
  sed -En "$lines" "$package/README.md" | diff "$work/tested" -
}
