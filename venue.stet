// When and where meetings can be held.

// A time in minutes, counted from any moment that the caller likes, such as the Unix epoch.
pub type Minute = i32

// A stretch of time, which includes its start but not its end.
pub data Span { start: Minute, end: Minute } where start < end

pub fn Span.overlaps(self, other: Span) -> Bool { @start < other.end and other.start < @end }

pub fn Span.has_begun(self, now: Minute) -> Bool { @start <= now }

// A hall's position in the venue's table of walks.
pub type Hall = Size

pub data Venue {
  // The times at which a meeting can be held, in any order.
  slots: List<Span>,
  // `walks[a][b]` is the number of minutes that it takes to get from hall a to hall b. The table
  // has to be square.
  walks: List<List<u16>>,
} where every row in walks { row.size == walks.size }

pub fn Venue.has_hall(self, hall: Hall) -> Bool { hall < @walks.size }
