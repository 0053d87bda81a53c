# Device Change Filing Check

Decides which markets must approve or be told about a change to a medical device. SPEC.md has the
brief, and NOTES.md the rules.
