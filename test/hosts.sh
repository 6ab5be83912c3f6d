#!/bin/sh
# Builds the library as a crate, and runs the Rust caller and its tests.
set -eu

# Prints README.md's block of code in one language.
from_readme() {
  sed -n "/^\`\`\`$1\$/,/^\`\`\`\$/p" ../../README.md | sed '1d;$d'
}

stet build --lib rust dispatcher.stet -o dist/rust
cd hosts/rust
cargo test --offline --quiet
cargo run --offline --quiet

# README.md's example has to be the one that's run, and to print what README.md says.
from_readme rust | diff - examples/first_trip.rs
cargo run --offline --quiet --example first_trip > target/first_trip.txt
from_readme text | diff - target/first_trip.txt
