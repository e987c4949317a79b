#!/bin/sh
# Builds the library for Rust, and runs the Rust tests, README.md's examples and the demo.
# It runs in the package's folder.
set -eu

stet build --lib rust nbbo.stet -o dist/rust

cargo test --offline --quiet --manifest-path hosts/rust/Cargo.toml

cargo run --offline --quiet --manifest-path hosts/rust/Cargo.toml > dist/demo.txt
# The stale quote starts out 90 s old, and ages a little while the demo runs.
sed 's/is 9[0-9]\{4\} ms old/is 9xxxx ms old/' dist/demo.txt | diff - test/demo.expected
