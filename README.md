# Trade Show Meeting Diary

A library, called from Rust, that keeps the diaries of a trade show's buyers and exhibitors. SPEC.md describes it, and NOTES.md lists its rules.
