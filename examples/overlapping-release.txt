# A release begins before a hold, and overlaps it. Its writer crashes halfway, and it only comes to
# light after the hold was read. It's the earlier of the two, so the hold stays.
release R7 at s3
hold R7 at s1
round s1 s2          # The hold asks for version numbers,
round s1 s2          # and reserves v1,
lose s1 to all       # but isn't stored yet.

round s2 s3
round s2 s3          # The release reserves v1 too,
deliver s3 to s3     # and only s3 stores it.
lose s3 to all
crash s3

retry s1             # The hold is confirmed,
settle
read R7 at s2        # and read.
settle

restart s3
read R7 at s3        # This read finds both, and the hold wins the tie.
settle s1 s3
