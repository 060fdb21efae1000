// For choose.tests, which can't see the series.
pub fn bytes_of(ordered: Ordered) -> Int { ordered.uncapped.sum(series => series.bytes()) }
