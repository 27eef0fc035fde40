// Whether a window is an event, which is kept longer and sent sooner. Callers decide which are.
pub type Marking = event | unmarked
