# ancestry
The family trees along a chromosome, stored as a succinct tree sequence. NOTES.md has its rules.
