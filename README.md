# Mattress Delivery Promise
A UDP server that gives a checkout the earliest delivery date that the company can keep.
