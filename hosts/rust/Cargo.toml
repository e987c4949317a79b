[package]
name = "desk"
version = "0.1.0"
edition = "2021"

[dependencies]
nbbo = { path = "../../rust" }

[dev-dependencies]
stet_nbbo = { path = "../../dist/rust" }
