// Directs a fraction collector.
