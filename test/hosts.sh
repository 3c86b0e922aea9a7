#!/bin/sh
# Builds the crate, and runs the Rust caller and its tests. It runs in the package's folder.
set -e

stet build --lib rust errands.stet -o dist/rust
cargo test --offline --quiet --manifest-path hosts/rust/Cargo.toml
cargo run --offline --quiet --manifest-path hosts/rust/Cargo.toml -- 500 | grep "^Millbrook cafe .* 100% .* Millbrook supermarket$"
