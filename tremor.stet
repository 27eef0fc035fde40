// Sends rough seismic traces over a thin link at once, and their missing detail on request.

pub module
