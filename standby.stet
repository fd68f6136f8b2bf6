// Moves idle ambulances between waiting posts, to close gaps in coverage.
