// Protects several live keyed tables with two shared parity tables, and rebuilds any two that are
// lost.

pub module
