//! The times that several files of tests share.
use stet_diary::Span;

/// A time before the first slot.
pub const NOW: i32 = -1;

/// The slots last 20 minutes, and one starts every half hour.
pub fn slot(index: i64) -> Span {
    Span { start: 30 * index as i32, end: 30 * index as i32 + 20 }
}
