#!/bin/sh
# Adds the library to a new project, as a user would, and runs the README's example there. It runs
# in an empty folder.
set -eu

project=$(cd "$(dirname "$0")/.." && pwd)
stet new farm tool empty > /dev/null
cd farm
stet add "$project" studio/render_shares
cp "$project/demo/night.json" src/

sed -n '/^```stet$/,/^```$/p' "$project/README.md" | grep -v '^```' > src/main.stet
cat >> src/main.stet <<'END'

const demo: [u8] = embed "night.json"

fn main() {
  frames = frames_to_render(demo, "meadow_120")
  Console.print("{frames.size} frames, starting {frames.first_items(3)}")
}
END

printed=$(stet run src/main.stet)
[ "$printed" = "100 frames, starting [1001, 1003, 1005]" ] || { echo "got: $printed"; exit 1; }
