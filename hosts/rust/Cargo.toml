[package]
name = "site_study"
version = "0.1.0"
edition = "2021"

[dependencies]
stet_errands = { path = "../../dist/rust" }
