version 1
  field id text
  field loc text
  field st codes 10, 20, 21

version 2
  rename id to parcel
  split loc at "/" into country, depot

version 3
  map st 10 => "picked_up"  20, 21 => "in_transit"
  delete depot
