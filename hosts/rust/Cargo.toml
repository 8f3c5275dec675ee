[package]
name = "organizer"
version = "0.1.0"
edition = "2021"
default-run = "organizer"

[dependencies]
stet_diary = { path = "../../dist/rust" }
