# What the shell scripts here and in slow/ share. They read it with `.`, from the package's folder.
# It doesn't begin with #!, so `stet test --scripts` doesn't run it.

package=$PWD

# Moves to a new project and adds the package to it, as a user would. What `stet add` printed is
# left in the file `added`. The project is deleted when the script ends.
enter_new_project() {
  project=$(mktemp -d)
  trap 'rm -rf "$project"' EXIT
  cd "$project"
  stet new . tool empty
  stet add "$package" local/spans > added 2>&1 || { cat added; exit 1; }
}

# Any arguments go to `stet release`.
release_and_run() {
  stet release "$@"
  out/main
}

# Gives the program a function that relies on the package's claims, in the way that README.md gives.
add_mark_function() {
  cat >> src/main.stet <<'STET'

fn mark(edit regions: Spans<Text, Int>, key: Text, span: Span<Int>) {
  proved require regions.is_valid()
  claim regions.is_valid()
  claim if succeeds { (old regions).fits(span) }

  regions.insert(key, span)
}
STET
}
