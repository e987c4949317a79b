#!/bin/sh
# Runs the Rust tests that would take test/hosts.sh over a minute. Run it in the package's folder.
set -eu

stet build --lib rust nbbo.stet -o dist/rust

cargo test --offline --quiet --manifest-path hosts/rust/Cargo.toml --test many_calls -- --ignored
