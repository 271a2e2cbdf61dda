// The family trees along a chromosome, stored as a succinct tree sequence.

pub module
