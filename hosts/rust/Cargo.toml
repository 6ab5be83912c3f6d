[package]
name = "dispatch_service"
version = "0.1.0"
edition = "2021"

[dependencies]
stet_dispatcher = { path = "../../dist/rust" }
