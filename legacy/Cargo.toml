[package]
name = "legacy"
version = "1.0.0"
edition = "2024"
