// Keeps the diaries of a trade show's buyers and exhibitors.

pub module
