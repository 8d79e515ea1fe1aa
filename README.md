# varnav
A Stet package that counts, checks and skips through streams of variable-length integers, so that you decode only the ones that you need.
