// A row whose key says everything, for a table that's used as a set.
pub data Mark {}
