#!/bin/sh
# Builds the library as a crate, and runs the Rust caller and its tests.
set -eu

stet build --lib rust dispatcher.stet -o dist/rust
cd hosts/rust
cargo test --offline --quiet
cargo run --offline --quiet --example first_order | grep 'Fetch from stand 7, home in 130 minutes'
cargo run --offline --quiet
