#!/bin/sh
# Builds the crate, and runs the Rust caller and its tests. It runs in the package's folder.
set -e

stet build --lib rust errands.stet -o dist/rust
cargo test --offline --quiet --manifest-path hosts/rust/Cargo.toml
output=$(cargo run --offline --quiet --manifest-path hosts/rust/Cargo.toml -- 500)
echo "$output" | grep "^Millbrook cafe .* 100% .* Millbrook supermarket$"
for launch in "no launch" "leaflet" "leaflet with vouchers" "talk alone"; do
  echo "$output" | grep -E "^$launch +[0-9]+ +[0-9]+$"
done
