// Uncertain numbers, as sets of exact points and the gaps between them.

pub module
