// A kernel for calls between objects in simulated processes.

pub module

pub type ThreadId = distinct Int
