# Trade Show Meeting Diary

A library, called from Rust, that keeps the diaries of a trade show's buyers and exhibitors. SPEC.md describes it, and NOTES.md lists its rules.

## Try it
```sh
stet build --lib rust diary.stet -o dist/rust
cargo run --manifest-path hosts/rust/Cargo.toml
```
```text
Bob with Acme: 9:00
  still short: Ann, Bob, Cat
Bob with Cogs: 10:00
  still short: Ann, Cat
Ann with Acme: 9:00
  Bob with Acme moves from 9:00 to 10:00
  Bob with Cogs moves from 10:00 to 9:00
  still short: Ann, Cat
Ann with Bolt: there's no room for the meeting within max_moves
Cat with Acme: 9:30
  still short: Ann, Cat
```
