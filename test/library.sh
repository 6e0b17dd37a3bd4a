#!/bin/sh
# Adds the library to a new project, as a user would, and runs the README's example there. It runs
# in an empty folder.
set -eu

project=$(cd "$(dirname "$0")/.." && pwd)
stet new farm tool empty > /dev/null
cd farm
stet add "$project" studio/render_shares
cp "$project/demo/night.json" src/

sed -n '/^```stet$/,/^```$/p' "$project/README.md" | grep -v '^```' > src/main.stet
cat >> src/main.stet <<'END'

// The library itself has no need of this name, but a user's claims may.
pub proof fn bill_is_still_there(night: Night) {
  claim allocate(night).bill(:machine) == allocate(night).granted_bill(:machine)
}

const demo: [u8] = embed "night.json"

fn main() {
  for night in [copy demo, demo.replace(`"shots"`, `"head_starts": true, "shots"`)] {
    Console.print(jobs(night, "meadow_120").map(job => "{job.frames} {job.quality.name}").join(", "))
  }
}
END

printed=$(stet run src/main.stet)
expected="1001-1199x2 preview
1001-1199x2 preview, 1001-1022 full"
[ "$printed" = "$expected" ] || { echo "got: $printed"; exit 1; }
