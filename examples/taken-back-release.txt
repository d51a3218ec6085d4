# A release is unconfirmed, and may yet take effect, though the reel still reads as on hold.
# The lab takes it back by holding the reel again.
hold R7 for moisture at s1
settle
release R7 for moisture at s1
round
round
deliver s1 to s1             # Only s1 stores it.
lose all to all
crash s1
read R7 at s2
settle

hold R7 for moisture at s2   # Without this, the last read would find the hold lifted.
settle s2 s3
lose all to all

restart s1
read R7 at s1
settle s1 s3
