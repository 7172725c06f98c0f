# Ann and Bob both find no case on the parcels along Mill Lane, and both file one.
ann begin
bob begin
ann search parcels 100..120
bob search parcels 100..120
ann add 1 parcel 105 open Bakery
# Cyd works across town, and nobody is in her way.
cyd begin
cyd add 3 parcel 900 open Boathouse
cyd commit
bob add 2 parcel 110 open Foundry
bob commit
ann commit
# Bob tries again, and now sees Ann's case.
bob begin
bob search parcels 100..120
bob abort
