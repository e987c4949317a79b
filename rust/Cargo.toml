[package]
name = "nbbo"
version = "0.1.0"
edition = "2021"

[dependencies]
stet_nbbo = { path = "../dist/rust" }
