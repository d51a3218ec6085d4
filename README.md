# reels

A simulated cluster of paper mill servers, which store each reel's quality record through majority
reads and writes. SPEC.md describes it, and NOTES.md has its rules.
