# A release says "ok, released" after a hold has been confirmed and read. The reel stays on hold.
release R7 at s3
round
round
lose all to all      # The release has reserved its version, but nobody has stored it.
hold R7 at s1
settle
read R7 at s2
settle

retry s3             # The release is confirmed now, though it has already lost to the hold.
settle
read R7 at s2
settle
