#!/bin/sh
# Adds the package to a new program as README.md says, and checks what only a user's program shows.
set -eu

package=$PWD
program=$(mktemp -d)
trap 'rm -rf "$program"' EXIT
cd "$program"
stet new . tool empty
rm -f src/*.tests
stet add "$package" local/sourcemap

fail() {
  echo "$1" >&2
  exit 1
}

# A caller of add_copied gets no warning, and is still stopped if its copy runs past the last line.
cat > src/main.stet <<'END'
import local/sourcemap { Builder, Origin }

fn main() {
  var out = Builder()
  start = Origin { source: "s", line: Size.largest(), column: 0 }
  for text in Env.args() { out.add_copied("{text}".replace(";", "\n"), start) }
  Console.print(out.finish().text)
}
END

stet check > said 2>&1 || fail "$(cat said)"
if grep warning said; then fail "a caller of add_copied gets a warning"; fi
[ "$(stet run src/main.stet -- a)" = a ] || fail "a copy that fits was refused"
if stet run src/main.stet -- 'a;b' 2> said; then fail "a copy that doesn't fit was accepted"; fi
grep -q "past the largest line" said || fail "$(cat said)"

# Prints the lines of README.md that are fenced as this language.
fenced() { sed -n "/^\`\`\`$1\$/,/^\`\`\`\$/p" "$package/README.md" | sed '1d;$d'; }

fenced stet > src/main.stet
fenced text > expected
stet run src/main.stet > printed
diff expected printed || fail "README.md's example doesn't print what it shows"
