# Six versions of a parcel carrier's tracking event.

version 1
  field id text
  field ts text
  field loc text                  # as in "DE/HAM"
  field st codes 10, 20, 21, 30, 40
  field operator optional text
  field grams optional any

version 2
  rename id to parcel
  rename st to status
  map status
    10 => "PU"
    20 => "ARR"
    21 => "DEP"
    30 => "OFD"
    40 => "DL"

version 3
  move ts to scan.at
  split loc at "/" into scan.country, scan.depot
  add service codes "standard", "express" = "standard"

version 4
  default operator = "unknown"
  map status
    "PU" => "picked_up"
    "ARR", "DEP" => "in_transit"
    "OFD" => "out_for_delivery"
    "DL" => "delivered"
  allow status "held_at_customs"

version 5
  delete operator                 # an employee's name

version 6
  add operator text = "in_house"  # the company that carries the parcel
