[package]
name = "organizer"
version = "0.1.0"
edition = "2021"

[dependencies]
stet_diary = { path = "../../dist/rust" }
