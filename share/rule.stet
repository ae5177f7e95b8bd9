// A question goes up front once it has been needed in three of a topic's last ten threads.
pub const threads_needed = 3
pub const threads_watched = 10
