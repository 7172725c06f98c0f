# Ann and Bob file exclusive cases on the same land, and neither searches first.
ann begin
bob begin
ann add 1 parcel 100..120 exclusive open Mall
bob add 2 parcel 110..130 exclusive open Foundry
ann commit
# Bob's transaction is still open, so he files next door.
bob add 2 parcel 121..130 exclusive open Foundry
bob commit
