// Times for the tests of pure modules, counted from the epoch.
pub fn minute(n: Int) -> Moment { Moment.epoch() + 1m * n }

pub fn minutes(from: Int, until: Int) -> Span { Span { from: minute(from), until: minute(until) } }

pub fn hour(n: Int) -> Moment { Moment.epoch() + 1h * n }

pub fn hours(from: Int, until: Int) -> Span { Span { from: hour(from), until: hour(until) } }
